#verdict { display: flex; flex-wrap: wrap; gap: 0.75rem 2rem; align-items: center; padding: 0.7rem 1.1rem; border-radius: 14px; background: var(--panel); outline: none }
.headline { display: grid; flex: 1 1 20rem; gap: 0.3rem; justify-items: start }
h2 { margin: 0; font-size: 1.5rem; line-height: 1.1 }
p { margin: 0 }

.exhibits { display: flex; flex-wrap: wrap; gap: 0.75rem; align-items: center }
figure { display: flex; flex: auto; gap: 0.75rem; align-items: center; margin: 0 }
figcaption { max-width: 10rem; margin: 0; color: var(--foreground); font: 600 1.05rem/1.2 var(--font-heading) }
small { display: block; color: var(--tone, var(--muted-foreground)); font: 0.8rem/1.6 var(--font-sans) }
.patch { width: 8rem }
.single { width: 3rem }
.fate { padding: 0.7rem 0.9rem; border: 1px solid color-mix(in srgb, var(--tone) 50%, transparent); border-radius: 12px }
#expected { --tone: var(--wrong) }
#actual { --tone: var(--right) }

.laws { flex: 2 1 24rem }
h3 { margin: 0 0 0.2rem; font-size: 1.05rem }
ol { margin: 0; padding-left: 1.3rem }
li { margin: 0; color: var(--plant); line-height: 1.35 }

@media (max-width: 600px) {
  figure { flex-basis: 100% }
  .fate { flex: 1; gap: 0.5rem; padding: 0.5rem }
  .single { width: 2.25rem }
}
