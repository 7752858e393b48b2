.scoreboard { display: grid; gap: 0.7rem; align-content: start; min-height: 10rem; text-align: center }
p { margin: 0 }
.remark { font: 1.15rem var(--font-heading) }
.counted { color: var(--hit) }
.off-beat { color: var(--beat) }
.missed { color: var(--miss) }

ol { display: flex; justify-content: center; gap: 0.6rem; margin: 0; padding: 0; list-style: none }
li { flex: 0 1 3.6rem; aspect-ratio: 1; margin: 0 }
li:empty { border: 1px dashed #6b4e2a; border-radius: 50% }
li button { display: block; width: 100%; padding: 0; border-radius: 50% }
li button[aria-pressed="true"] { box-shadow: 0 0 0 2px var(--ivory) }
li button:focus-visible { outline-offset: 3px }
svg { display: block; width: 100%; height: auto }
circle { fill: #1b120c; stroke: currentColor }
path { fill: none; stroke: currentColor; stroke-width: 2.5; stroke-linecap: round; stroke-linejoin: round }

dl { display: grid; grid-template-columns: repeat(3, 1fr); gap: 0; margin: 0 }
dt { color: var(--faint); font-size: 0.8rem }
dd { margin: 0; font: 1.6rem var(--font-heading) }

/* Two rows of scores have to fit in little more than the room for one. */
.timed { gap: 0.5rem }
.timed dl { row-gap: 0.25rem }
.timed dd { font-size: 1.35rem }
dd:empty { width: 2rem; height: 1.3rem; margin: 0 auto; border-bottom: 1px dashed #6b4e2a }

/* A long reason takes two lines here, and mustn't move the turns from under a finger. */
@media (max-width: 34rem), (56rem < width <= 76rem) {
  .remark { display: grid; place-items: center; min-height: 2lh }
}

@media (prefers-reduced-motion: no-preference) {
  svg { animation: arrive 0.25s ease-out }
}

@keyframes arrive {
  from { scale: 1.4; opacity: 0 }
}
