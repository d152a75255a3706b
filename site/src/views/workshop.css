.workshop { display: grid; grid-template-columns: 24rem minmax(0, 1fr); gap: 1rem; align-items: start; padding-top: 0.5rem }
section { display: flex; gap: 0.6rem; padding: 0.8rem; border-radius: 14px; background: var(--panel); outline: none }
p { max-width: none; margin: 0 }

.draft { flex-direction: column }
header { display: flex; gap: 0.3rem; align-items: center }
h2 { flex: 1; margin: 0; font-size: 1.3rem }
.first-step { padding: 2rem 1.25rem; border: 1px dashed #5c4f45; border-radius: 10px; color: var(--muted-foreground); text-align: center }

.results { display: grid; grid-template-columns: minmax(0, 1fr); gap: 0.75rem }
.sharing { flex-wrap: wrap; column-gap: 1rem; align-items: center; min-height: 3.7rem }
.flaw { color: var(--fresh) }

/* The link and the hillside stay in sight beside a long stack of cards. */
@media (min-width: 981px) {
  .results { position: sticky; top: 0.5rem }
}

@media (max-width: 980px) {
  .workshop { grid-template-columns: minmax(0, 1fr) }
}
