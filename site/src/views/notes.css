.notes { display: grid; grid-template-columns: minmax(0, 1fr); gap: 0.75rem; align-content: start }
p { flex: 1 1 18rem; margin: 0 }
.findings { max-height: 33rem }
.cell { display: inline-flex; gap: 0.4rem; align-items: center; margin-block: -0.4rem; vertical-align: middle }
.neighbors { color: var(--muted-foreground) }
.neighbors.present { color: var(--plant); font-weight: 700 }
.narrow-only { white-space: normal }
