.screen { display: grid; grid-template-columns: minmax(0, 1fr); gap: 0.75rem }
.waiting { display: grid; gap: 0.4rem; justify-items: center; padding: 1rem; text-align: center }
h2 { margin: 0; font-size: 1.5rem }
p { margin: 0 }

.pair { display: grid; grid-template-columns: 1fr 1fr; gap: 0.75rem }
figure { position: relative; min-width: 0; margin: 0 }
figcaption { position: absolute; top: 0.5rem; left: 0.9rem; margin: 0; color: #fff4e0; font: 600 1.15rem var(--font-heading) }
.hill { display: block; width: 100%; border-radius: 14px }

.controls { display: flex; flex-wrap: wrap; gap: 0.4rem; align-items: center }
.play { min-width: 5.5rem }
label { display: flex; gap: 0.5rem; align-items: center; margin-inline: 0.5rem; font-weight: 400 }
input[type="range"] { width: 6rem }
#race, #season { margin-left: auto; font-variant-numeric: tabular-nums }

@media (max-width: 600px) {
  .pair { grid-template-columns: 1fr }
  figcaption { top: 0.2rem; font-size: 1rem }
}
