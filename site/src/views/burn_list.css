ol { display: grid; gap: 0.3rem; margin: 0; padding: 0; list-style: none }
li { margin: 0 }
.burn { display: flex; gap: 0.75rem; align-items: center; width: 100%; padding: 0.5rem 0.75rem; border: 1px solid var(--border); border-radius: 10px; text-align: start }
.burn:hover { background: var(--muted) }
.burn[aria-current] { border-color: var(--primary) }
.ordinal { min-width: 1.2rem; color: var(--primary-text); font: italic 1.2rem var(--font-heading) }
b { flex: 1; font: 600 1.1rem var(--font-heading) }
