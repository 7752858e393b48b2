header { display: flex; flex-wrap: wrap; align-items: center; gap: 0.25rem 0.6rem }
label { display: flex; align-items: center; gap: 0.6rem }
p { margin: 0 }

.keep-time { font: 500 1.2rem var(--font-heading) }
.tempo { margin-left: auto }
.tempo input { width: min(11rem, 24vw) }
.rate { color: var(--faint); font-size: 0.875rem }
.rate strong { color: var(--ivory) }

@media (max-width: 34rem) {
  .keep-time { width: 100% }
  .tempo { flex: 1 }
  .tempo input { flex: 1 }
}
