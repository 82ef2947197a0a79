.mile-bar { display: flex; gap: 2px; height: 0.6rem; border-radius: 3px; overflow: hidden }
.mile-bar span { flex-basis: 0; min-width: 3px; background: var(--share); transition: flex-grow 0.3s }

.mile-key { display: flex; flex-wrap: wrap; gap: 0.25rem 1.5rem; margin: 0; font-size: 0.85rem }
.mile-key div { display: flex; align-items: center; gap: 0.4rem }
.mile-key div::before { content: ""; width: 0.6rem; height: 0.6rem; border-radius: 2px; background: var(--share) }
.mile-key dt { margin: 0; color: var(--muted-foreground); font-weight: 400 }
.mile-key dd { margin: 0; font-weight: 600; font-variant-numeric: tabular-nums }
