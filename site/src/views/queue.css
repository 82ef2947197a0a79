.queue { display: grid; grid-template-columns: 18rem minmax(0, 1fr); height: calc(100dvh - var(--look-bars)) }
.side { display: flex; flex-direction: column; min-height: 0; margin: 0; border-right: 1px solid var(--border); background: var(--card) }
.detail { display: flex; flex-direction: column; overflow-y: auto }
.back { display: none }
.empty { margin: 3rem }

.progress { display: grid; gap: 0.5rem; padding: 1.25rem 1rem 1rem }
.progress p { margin: 0; color: var(--muted-foreground) }
.progress strong { display: block; font-size: 1.9rem; line-height: 1.15; color: var(--foreground) }

.gaps { margin: 0; padding: 0; list-style: none; overflow-y: auto }
.gaps li { margin: 0; border-top: 1px solid var(--border) }
.gaps a { display: grid; grid-template-columns: 1fr auto; padding: 0.6rem 1rem; color: inherit; text-decoration: none; outline-offset: -2px }
.gaps a:hover { background: color-mix(in srgb, var(--primary) 4%, transparent) }
.gaps a[aria-current] { background: color-mix(in srgb, var(--primary) 9%, transparent); box-shadow: inset 3px 0 var(--primary) }
.gaps b { font-variant-numeric: tabular-nums }
.gaps small { grid-column: 1 / -1; color: var(--muted-foreground) }
.gaps .standing { color: var(--foreground) }
.standing::before { content: ""; display: inline-block; width: 0.5rem; height: 0.5rem; margin-right: 0.4rem; border-radius: 50%; background: var(--share) }

@media (max-width: 56rem) {
  .queue { display: block }
  .side, .detail { height: 100%; border: 0 }
  .has-gap .side, .queue:not(.has-gap) .detail { display: none }
  .back { display: inline-flex; align-items: center; gap: 0.4rem; margin: 0.75rem 0.75rem 0 }
}
