.gap { --gutter: 1.5rem; display: flex; flex-direction: column; gap: 1rem; flex: 1; min-width: 0; margin: 0; padding: 1.25rem var(--gutter) 0 }
.facts { display: flex; flex-wrap: wrap; gap: 0 1rem }
.facts strong { color: var(--foreground) }

.pair { display: grid; grid-template-columns: repeat(auto-fit, minmax(min(22rem, 100%), 1fr)); gap: 1rem }
.pair > :global(.card) { display: flex; flex-direction: column; gap: 0.6rem; container-type: inline-size; margin: 0; padding: 0.85rem 1rem }

@media (max-width: 56rem) {
  .gap { --gutter: 0.75rem }
}
