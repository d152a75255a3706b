.cards { display: flex; flex: none; flex-direction: column; gap: 0.6rem }
.cards :global(li) { gap: 0; padding: 0; border: 0; background: none }

.rule { flex: 1; min-width: 0; padding: 0.45rem 0.5rem; border-radius: 8px; background: #f1e6d0; color: #2b221c }
.face { display: flex; gap: 0.2rem; align-items: center }
.sentence { display: flex; flex: 1; gap: 0.5rem; align-items: center; color: inherit; text-align: start; white-space: normal }
.words { flex: 1; font: 600 1.02rem/1.15 var(--font-heading) }
.emblem { display: flex; padding: 0.25rem; border-radius: 50%; background: #2b221c }

.standing { margin: 0 0 0 2.9rem; color: #655647; font-size: 0.8rem }
.standing.supported { color: #2c6a1c }
.standing.contradicted, .standing.needless { color: #b01743; font-weight: 600 }
