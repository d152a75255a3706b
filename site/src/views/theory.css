aside { display: flex; flex-direction: column; gap: 0.6rem; padding: 0.8rem; border-radius: 14px; background: var(--panel); outline: none }
header { display: flex; gap: 0.3rem; align-items: center }
.clues:empty { position: absolute }
.clues p { margin: 0; color: var(--fresh); font-size: 0.8rem }
h2 { flex: 1; margin: 0; font-size: 1.3rem }
.deck { display: flex; flex: 1; flex-direction: column; gap: 0.6rem; min-height: 0; overflow-y: auto }

.steps { display: grid; flex: 1; gap: 1.4rem; align-content: center; margin: 0; padding: 1rem 1.25rem 1rem 2.9rem; border: 1px dashed #5c4f45; border-radius: 10px; color: var(--muted-foreground) }
.steps li::marker { color: var(--primary-text); font: italic 1.3rem var(--font-heading) }
.steps b { display: block; color: var(--foreground); font: 600 1.2rem var(--font-heading) }
.steps q { color: var(--right) }

#fit { max-width: none; margin: 0; color: var(--muted-foreground) }
#price { margin-top: -0.25rem; text-align: center }

/* Beside the plots, the panel takes their height, and a long theory scrolls inside it. */
@media (min-width: 981px) {
  aside { contain: size; min-height: 34rem; max-height: calc(100dvh - 1rem); position: sticky; top: 0.5rem }
}
