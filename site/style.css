@import "stet/look";

@palette { color: #d9a441; gray: warm }

:root {
  --font-heading: "Iowan Old Style", "Palatino Linotype", Palatino, Georgia, "Liberation Serif", serif;
  --ivory: #f3e7cf;
  --brass: #d9a441;
  --faint: #b9a483;
  --buzz: #ffc84a;
  --hit: #8fd6a0;
  --miss: #f58b73;
  --beat: #8fb8d6;
  --panel: #251910;
  --edge: #46321f;
}

html, body { background: #170f0a; color: var(--ivory) }
h1, h2, svg text { font-family: var(--font-heading) }
h1 { flex: none; margin: 0; font-size: 1.9rem; font-weight: 500; color: var(--brass) }
h2 { margin: 0; font-size: 1.2rem; font-weight: 500 }

kbd {
  min-width: 1.2rem;
  padding: 0;
  border: 1px solid;
  border-radius: 4px;
  color: inherit;
  background: none;
  box-shadow: none;
  font: 0.7rem/1.4 var(--font-sans);
  text-align: center;
  opacity: 0.75;
}

@media (pointer: coarse) {
  kbd { display: none }
}

/* The keys are on the left and the crank is on the right, as a player's hands are. */
main {
  display: grid;
  grid-template: auto auto auto 1fr auto / minmax(0, 7fr) minmax(0, 5.3fr);
  gap: 0.75rem 1.5rem;
  max-width: 84rem;
  margin: 0 auto;
  padding: 1rem 1.5rem;
  background: none;
  color: inherit;
}

main > header { grid-column: 1 / -1; display: flex; align-items: center; gap: 1.25rem }
.tagline { margin: 0.4rem 0 0; color: var(--faint); font: italic 1.05rem var(--font-heading) }
.volume { display: flex; align-items: center; gap: 0.5rem; margin-left: auto; color: var(--faint) }
.volume input { width: min(7rem, 18vw) }

.panel { padding: 0.75rem 1rem; border: 1px solid var(--edge); border-radius: 14px; background: var(--panel) }

.crank-side { grid-area: 2 / 2 / span 3 }
.crank-side > header { display: flex; flex-wrap: wrap; align-items: center; justify-content: space-between; gap: 0.5rem }
.segmented { background: #170f0a }
.segmented button { color: var(--faint) }
.segmented [aria-pressed="true"] { color: var(--ivory); background: #6d4020 }
button.demo { width: 7.25rem }

@media (max-width: 76rem) {
  .segmented { order: 1; width: 100% }
  .segmented button { flex: 1 }
}

@media (max-width: 56rem) {
  main { display: flex; flex-direction: column; max-width: 36rem; padding: 0.6rem }
  main > header { gap: 0.5rem }
  h1 { font-size: min(1.6rem, 5.6vw) }
  .tagline { display: none }
  .panel { padding: 0.6rem }
}
