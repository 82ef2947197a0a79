.kinds { display: grid; grid-template-columns: fit-content(35%) minmax(0, 1fr); gap: 0.5rem 1.5rem }
.kinds dt, .kinds dd { margin: 0 }
pre { overflow-x: auto }
