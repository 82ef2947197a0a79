.clues { display: grid; gap: 0.3rem; margin: 0; padding: 0; list-style: none; font-size: 0.9rem }
.clues li { display: flex; justify-content: space-between; gap: 1rem; margin: 0 }
.clues b { color: var(--primary-text) }
