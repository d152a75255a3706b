header { position: relative }
canvas { position: absolute; width: 100%; height: 100%; object-fit: cover; object-position: 20% 100% }
button { background: rgb(23 19 17 / 0.7) }
button:hover { background: var(--background) }
.bar { position: relative; display: flex; flex-wrap: wrap; gap: 0.5rem; align-items: start; max-width: var(--page-width); margin-inline: auto; padding: 0.9rem 1.25rem 2.6rem }
.titles { flex: 1 1 20rem; color: #fff4e0; text-shadow: 0 1px 6px #2c2136 }
h1 { margin: 0; font-size: clamp(1.8rem, 4vw, 2.4rem); line-height: 1.1 }
p { max-width: none; margin: 0 }
#scoreline { color: var(--muted-foreground) }
#scoreline b { color: var(--foreground) }

@media (max-width: 600px) {
  canvas { object-position: 38% 100% }
}
