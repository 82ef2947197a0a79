.map {
  --land: light-dark(#eef2ea, #1a221e);
  --grid: light-dark(#0000000a, #ffffff08);
  width: 100%;
  max-height: 12.5rem;
  border-radius: var(--radius);
  background:
    linear-gradient(var(--grid) 1px, transparent 0) center / 24px 24px,
    linear-gradient(90deg, var(--grid) 1px, transparent 0) center / 24px 24px,
    var(--land);
}

marker path { fill: var(--unexplained) }
.route { stroke: var(--unexplained); stroke-width: 3.5; marker-end: url(#arrow) }
.reach { fill: var(--unexplained); fill-opacity: 0.15; stroke: var(--unexplained); stroke-width: 2 }
.to-truck, .from-truck { stroke: var(--primary-text); stroke-width: 1.5; stroke-dasharray: 4 4 }

text { font-size: 10px; fill: var(--muted-foreground); stroke: var(--land); stroke-width: 3; paint-order: stroke }
.pin text { text-anchor: middle }
.pin circle { fill: var(--on-duty) }
.featured circle { fill: var(--card); stroke: var(--foreground); stroke-width: 2 }
.featured text { font-size: 11px; font-weight: 600; fill: var(--foreground) }
.scale path { fill: none; stroke: var(--muted-foreground) }
