.stars { color: var(--fresh); font-size: 1.2em; letter-spacing: 0.08em; white-space: nowrap }
