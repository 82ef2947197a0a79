.equation { display: flex; flex-wrap: wrap; justify-content: center; gap: 1rem 1.5rem; padding: 1rem 0 }
.equation b { font-size: 2rem; line-height: 3.5rem; font-weight: 400; color: var(--muted-foreground) }

.dial { margin: 0; text-align: center }
.dial div { display: inline-flex; gap: 2px; padding: 4px; border-radius: 8px; background: #111 }
.dial span {
  width: 2rem;
  border-radius: 4px;
  font: 600 1.9rem / 3rem ui-monospace, monospace;
  color: #fff;
  background: linear-gradient(#141414, #3b3b3b 35%, #3b3b3b 65%, #141414);
}
.dial span:last-child { color: #111; background: linear-gradient(#aaa, #fff 35%, #fff 65%, #aaa) }
.dial figcaption { margin-top: 0.4rem; color: var(--muted-foreground) }

.truck-cell { display: grid; grid-template-columns: auto minmax(6rem, 1fr); align-items: center; gap: 1rem }

@media (max-width: 50rem) {
  .equation { flex-direction: column; align-items: center; gap: 0.25rem }
  .equation b { line-height: 1 }
}
