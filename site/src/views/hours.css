.limits { display: grid; grid-template-columns: repeat(auto-fit, minmax(9.5rem, 1fr)); align-items: end; gap: 0.75rem }
.limits label { margin: 0; font-size: 0.85rem }
.limits select { width: 100%; min-width: 0 }

.lanes { display: grid; grid-template-columns: fit-content(30%) minmax(0, 1fr); align-items: center; gap: 0.8rem 1.5rem }
