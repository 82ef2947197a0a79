.slip { display: block; padding: 0; outline: none }
.slip h2 { display: flex; align-items: center; gap: 0.6rem; padding: 0.85rem 1.25rem; font-size: 1.1rem }

.item {
  display: grid;
  grid-template-columns: minmax(0, 2fr) minmax(0, 3fr);
  align-items: start;
  gap: 1rem 2rem;
  margin: 0;
  padding: 1rem 1.25rem;
  border-top: 1px dashed var(--border);
  break-inside: avoid;
}
.item .stack { --gap: 0.6rem }
.item h3, .item p, .item blockquote { margin: 0; overflow-wrap: anywhere }
.effect { container-type: inline-size }
.facts { display: grid; justify-items: start }
.signature, .paper-only { display: none; white-space: pre-wrap }

@media screen and (max-width: 50rem) {
  .item { grid-template-columns: minmax(0, 1fr) }
}

/* Each person gets a sheet of their own, so that nobody is handed someone else's hours. */
@media print {
  .screen-only, main > header { display: none }
  .paper-only { display: block }
  .signature { display: block; margin: 4rem 1.25rem 1rem; border-top: 1px solid }
  .slip + .slip { break-before: page }
}
