.lineup { display: block; container-type: inline-size; margin: 0; padding: 0; overflow: hidden }
.lineup > header { display: flex; flex-wrap: wrap; justify-content: space-between; align-items: baseline; gap: 0.25rem 1rem; padding: 0.85rem 1rem 0 }
h2 small { display: inline-block; font-weight: 400; color: var(--muted-foreground) }

.lane {
  display: grid;
  grid-template-columns: 12.5rem minmax(0, 1fr) 6rem 7.5rem;
  align-items: center;
  gap: 0 1rem;
  margin: 0;
  padding: 0.35rem 1rem;
  font-weight: 400;
}
.truck { align-items: end; padding-bottom: 0.6rem }
.person { min-height: 2.9rem; border-top: 1px solid var(--border); cursor: pointer; overflow: hidden }
.person:hover { background: color-mix(in srgb, var(--primary) 4%, transparent) }
.person:has(:checked) { background: color-mix(in srgb, var(--primary) 9%, transparent); box-shadow: inset 3px 0 var(--primary) }

.who { display: flex; align-items: center; gap: 0.6rem; line-height: 1.2; overflow-wrap: anywhere }
.who input { scroll-margin-bottom: 6rem }
.who small { display: block; color: var(--muted-foreground) }

.points small { display: flex; justify-content: space-between }
.gauge { display: block; height: 4px; margin-top: 2px; border-radius: 2px; background: var(--track) }
.gauge span { display: block; height: 100%; border-radius: inherit; background: var(--primary) }
.alibi { grid-column: span 2; color: var(--muted-foreground); line-height: 1.25 }

.divider { margin: 0; padding: 0.3rem 1rem; border-top: 1px solid var(--border); font-size: 0.8rem; background: var(--track) }
.nobody { margin: 0; padding: 1rem; border-top: 1px solid var(--border) }
.lineup > footer { margin: 0; padding: 0.4rem 1rem; border-top: 1px solid var(--border); font-size: 0.85rem }

@container (max-width: 44rem) {
  .lane { grid-template-columns: minmax(0, 1fr) 5.75rem 6.25rem; gap: 0.4rem 0.5rem; padding-block: 0.6rem }
  .when { grid-column: 1 / -1; order: 1 }
  .person .when { overflow: clip; overflow-clip-margin: 4px }
}
