header { display: flex; flex-wrap: wrap; gap: 0.5rem; align-items: center; justify-content: space-between }
h2 { margin: 0 }
h3 { margin: 0.75rem 0 0.4rem; color: var(--muted-foreground); font-size: 1rem }
ol, ul { display: grid; gap: 0.3rem; margin: 0; padding: 0; list-style: none }
li { margin: 0 }
.burn { display: grid; grid-template-columns: 1.9rem minmax(0, 1fr) auto; gap: 0 0.5rem; align-items: center; width: 100%; padding: 0.5rem 0.75rem; border: 1px solid var(--border); border-radius: 10px; text-align: start }
.burn:hover { background: var(--muted) }
.burn[aria-current] { border-color: var(--primary) }
.ordinal { color: var(--primary-text); font: italic 1.2rem var(--font-heading) }
b { font: 600 1.1rem var(--font-heading) }
.offers { display: flex; flex-wrap: wrap; gap: 0.4rem; justify-content: end; margin-block: 0.4rem }
.whole-line { flex-basis: 100% }

/* A phone has no room for a score beside a name, so it goes underneath. */
@media (max-width: 600px) {
  .burn { grid-template-columns: 1.9rem minmax(0, 1fr) }
  .score { display: flex; grid-column: 2; align-items: baseline; justify-content: space-between; font-size: 0.8rem }
}
