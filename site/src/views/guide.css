.guide { width: 36rem }
h2 { outline: none }
.species { display: flex; flex-wrap: wrap; gap: 0.5rem 1.5rem }
.species b { color: var(--plant); font: 600 1.1rem var(--font-heading) }
li + li { margin-top: 0.4rem }
