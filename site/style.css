@import "stet/look";

@palette { color: #f0a04b; gray: warm }

:root {
  --font-heading: "Iowan Old Style", "Palatino Linotype", Palatino, Georgia, "Liberation Serif", serif;
  --page-width: 88rem;
  --soil: #171311;
  --panel: #211c19;
  --fresh: #ffd66b;
  --wrong: #ff6f91;
  --right: #9be37f;
}


html, body { background: var(--soil) }
main { max-width: var(--page-width); margin-inline: auto; padding: 0 1.25rem 1rem }

.bare { --plant: #b9aca0 }
.fern { --plant: #7fd672 }
.bell { --plant: #ff8c42 }
.puff { --plant: #b9adff }
.right { color: var(--right) }
.wrong { color: var(--wrong) }
.plant-icon { flex: none; width: 1.9rem; height: 1.9rem; vertical-align: middle }

h1, h2, h3 { font-family: var(--font-heading) }

/* A burn's name may be one long word, or have runs of spaces. */
bdi, dialog.confirm { overflow-wrap: anywhere }
bdi { white-space: pre-wrap }

.toasts { --toasts-inset: auto auto 1rem 1rem }

/* This lies over the page, since making room for it would move the plot in a stroke. */
.unsaved { position: fixed; inset: 0 0 auto; z-index: 10; max-width: none; margin: 0; background: var(--wrong); color: var(--soil); font-size: 0.85rem; font-weight: 600; text-align: center }

.tab-bar { display: flex; flex-wrap: wrap-reverse; gap: 0 1rem; align-items: center; justify-content: space-between }
[role="tabpanel"] { padding-top: 0.75rem }
.desk { display: grid; grid-template-columns: minmax(0, 1fr) 24rem; gap: 1rem }

@media (max-width: 980px) {
  .desk { grid-template-columns: minmax(0, 1fr) }
}
