.logs { display: grid; grid-template-columns: auto minmax(0, 1fr); align-items: center; gap: 0.35rem 0.6rem }
.logs small { color: var(--muted-foreground) }

p { margin: 0; font-size: 0.9rem }
.rest.over { color: var(--over); font-weight: 600 }

.totals { display: grid; grid-template-columns: auto minmax(2rem, 1fr) auto; gap: 0.5rem 0.75rem; margin: 0; font-size: 0.85rem }
.totals > div { display: contents }
.totals dt, .totals dd { margin: 0; align-self: center; font-weight: 400; color: inherit }
.totals dd { text-align: right; white-space: nowrap; font-variant-numeric: tabular-nums }
.totals small { display: inline; color: var(--muted-foreground) }
.totals .over b, .totals .over small { color: var(--over) }

.bar { position: relative; height: 0.5rem; border-radius: 2px; background: var(--track); print-color-adjust: exact }
.bar span { position: absolute; inset: 0 auto 0 0; border-radius: inherit }
.bar::after { content: ""; position: absolute; inset: -3px auto -3px 75%; border-left: 2px solid var(--foreground) }
.before { background: var(--signed-in) }
.after { background: var(--unexplained) }
.over .after { background: var(--over) }

@container (max-width: 27rem) {
  .totals { grid-template-columns: 1fr }
  .totals > div { display: flex; flex-wrap: wrap; justify-content: space-between; gap: 0.2rem 0.5rem }
  .bar { order: 1; width: 100% }
}

.verdict { justify-self: start }
