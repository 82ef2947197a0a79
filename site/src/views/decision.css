.decision {
  position: sticky;
  bottom: 0;
  display: flex;
  flex-wrap: wrap;
  justify-content: end;
  align-items: center;
  gap: 0.5rem;
  margin: auto calc(-1 * var(--gutter)) 0;
  padding: 0.7rem var(--gutter);
  border-top: 2px solid var(--share);
  background: color-mix(in srgb, var(--share) 9%, var(--card));
  outline: none;
}

.decision p { flex: 1 1 14rem; margin: 0; overflow-wrap: anywhere }
