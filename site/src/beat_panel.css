header { display: flex; flex-wrap: wrap; align-items: center; gap: 0.25rem 0.6rem }
label { display: flex; align-items: center; gap: 0.6rem }
p { margin: 0 }

.keep-time { font: 500 1.2rem var(--font-heading) }
.tempo { margin-left: auto }
.slider { display: flex; align-items: center; gap: 0.25rem; width: 14rem }
.slider input { flex: 1; width: 0 }
.rate { color: var(--faint); font-size: 0.875rem }
.rate strong { color: var(--ivory) }

.habits {
  display: flex;
  align-items: center;
  gap: 0.25rem 1.25rem;
  min-height: 3.2rem;
  margin-top: 0.5rem;
  padding-top: 0.5rem;
  border-top: 1px solid var(--edge);
}
h2 { flex: none; font-size: 1.05rem }
.habits p { color: var(--faint); font: italic 1rem var(--font-heading) }
dl { flex: 1; display: grid; grid-auto-flow: column; grid-auto-columns: 1fr; gap: 0.5rem; margin: 0; text-align: center }
dt { color: var(--faint); font-size: 0.8rem }
dd { margin: 0; font: 1.1rem var(--font-heading) }

@media (max-width: 76rem) {
  .slider { width: min(11rem, 24vw) }
  .habits { flex-direction: column; align-items: stretch }
}

@media (max-width: 34rem) {
  dd { max-width: 4.5rem; margin: 0 auto; line-height: 1.15 }
  .keep-time { width: 100% }
  .tempo { flex: 1 }
  .slider { flex: 1 }
}
