/* No height here may depend on what's planted or pointed at, or the plot would move in a stroke. */
.bench { display: grid; grid-template-columns: minmax(0, 1fr); gap: 0.75rem }
.tools { display: flex; flex-wrap: wrap; gap: 0.5rem; align-items: center; justify-content: space-between }
.tools > div { display: flex; gap: 0.4rem; align-items: center }

.seedling { height: 2.75rem; border-radius: 2rem; padding-inline: 0.7rem 1rem }
.seedling[aria-pressed="true"] {
  border-color: var(--plant);
  background: color-mix(in srgb, var(--plant) 18%, var(--panel));
  box-shadow: 0 0 0 1px var(--plant);
  color: var(--foreground);
}

.plots { display: grid; grid-template-columns: 1fr 1fr; gap: 0.75rem }
figure { container-type: inline-size; margin: 0; min-width: 0; padding: 0.6rem 0.4rem 0.2rem; border-radius: 14px; background: var(--panel) }
figcaption { display: flex; gap: 0 0.5rem; align-items: baseline; justify-content: space-between; margin: 0; padding-inline: 0.7rem; white-space: nowrap }
figcaption h2 { margin: 0; font-size: 1.1rem; color: var(--foreground) }
figcaption span { max-width: 100%; overflow: hidden; text-overflow: ellipsis }
.plot { display: block; width: 100%; border-radius: 10px }
#planting { cursor: pointer; touch-action: none }

#outcome { cursor: help; transition: opacity 0.6s }
.forecast #outcome { opacity: 0.45 }
.fresh { color: var(--fresh) }

#reading { max-width: none; height: 3em; margin: 0; padding-inline: 0.25rem; overflow-y: auto; color: var(--muted-foreground) }
#reading span { display: block }
#reading b:not([class]) { color: var(--foreground) }

/* The main button stays in reach in a short window. */
.actions { position: sticky; bottom: 0; display: flex; gap: 0.4rem; margin-block: -0.4rem; padding-block: 0.4rem; background: var(--soil) }
.actions .row { flex: none }
.trials { display: flex; flex: 1 1 8rem; gap: 0.3rem; align-items: center; padding: 3px; overflow-x: auto; white-space: nowrap }
.trials button[aria-pressed="true"] { background: var(--foreground); color: var(--soil) }
.trials button { flex: none; min-width: 2rem; border-radius: 1rem }

@container (max-width: 23.5rem) {
  figcaption { flex-direction: column }
}

@media (max-width: 600px) {
  .plots { grid-template-columns: 1fr }
  figcaption { font-size: 0.8rem }
  figure:first-child figcaption { flex-direction: row }
  #reading { height: 6em }
  .actions .row button { height: 2.75rem }
  .actions .row:has(button + button) button { width: 6.5rem; padding: 0 0.4rem; line-height: 1.1; white-space: normal }
  .actions .row:has(button + button) :global(svg) { display: none }
  .seedlings { width: 100% }
  .seedling { flex: 1; flex-direction: column; gap: 0; height: 3.75rem; padding: 0; border-radius: 12px; font-size: 0.8rem }
}
