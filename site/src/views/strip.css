.strip { position: relative; display: block; height: 1.25rem; border-radius: 3px; background: var(--track) }

[data-kind="duty"] { --ink: var(--on-duty) }
[data-kind="driving"] { --ink: var(--driving) }
[data-kind="gap"] { --ink: var(--unexplained) }
[data-kind="breach"] { --ink: var(--over) }
[data-kind="sighting"] { --ink: var(--foreground) }

.block { position: absolute; inset-block: 0; min-width: 2px; background: var(--ink); print-color-adjust: exact }
.block[data-kind="gap"] { min-width: 3px; inset-block: -3px; border-radius: 2px }
.block[data-kind="sometime"] { background: repeating-linear-gradient(135deg, var(--unexplained) 0 3px, transparent 3px 8px) }
.block[data-kind="breach"] { inset-block: auto -7px; height: 3px }

/* The same move, seen behind someone who may have made it. */
.block[data-kind="shadow"] {
  inset-block: -0.85rem;
  border-inline: 1px solid var(--unexplained);
  background: color-mix(in srgb, var(--unexplained) 18%, transparent);
}

.block[data-kind="sighting"] { inset-block: calc(50% - 4px); min-width: 8px; margin-left: -4px; rotate: 45deg }

/* Time off has no color unless it's too short. */
.block[data-kind$="rest"] { overflow: hidden; font-size: 0.75rem; line-height: 1.25rem; text-align: center; white-space: nowrap }
.block[data-kind="short-rest"] { color: var(--over); font-weight: 700; background: color-mix(in srgb, var(--over) 14%, transparent) }

.ruler { position: relative; display: block; height: 1.1rem; font-size: 0.7rem; color: var(--muted-foreground) }
.ruler span { position: absolute; translate: -50%; font-variant-numeric: tabular-nums }
.ruler .midnight { font-weight: 700; color: var(--foreground) }

.strip-key { display: flex; flex-wrap: wrap; gap: 0 1rem; margin: 0; padding: 0; list-style: none; font-size: 0.8rem }
.strip-key li { display: flex; align-items: center; gap: 0.35rem; margin: 0; color: var(--muted-foreground) }
.strip-key li::before { content: ""; width: 0.6rem; height: 0.6rem; border-radius: 2px; background: var(--ink) }
.strip-key [data-kind="sighting"]::before { rotate: 45deg; scale: 0.8; border-radius: 0 }
