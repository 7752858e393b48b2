section { display: flex; flex-direction: column; gap: 0.5rem }
header { display: flex; flex-wrap: wrap; align-items: center; gap: 0.25rem 0.6rem }
label { display: flex; align-items: center; gap: 0.6rem; margin-left: auto }
input { width: min(11rem, 24vw) }

.chart { flex: 1; display: grid; grid-template: minmax(6rem, 1fr) / minmax(0, 1fr) 10.5rem; gap: 0.5rem 1rem }
svg { grid-area: 1 / 1; width: 100%; height: 100%; contain: size; border-radius: 8px; background: #170f0a }
svg * { vector-effect: non-scaling-stroke }
rect { fill: var(--buzz); opacity: 0.2 }
path { stroke: currentColor; stroke-width: 1.5 }
path.stop { stroke-dasharray: 5 4 }
polyline { fill: none; stroke: var(--ivory); stroke-width: 2; stroke-linejoin: round }
.start { color: var(--buzz) }
.stop { color: #8fb8d6 }

p { margin: 0 }
.blank { grid-area: 1 / 1; padding: 0.25rem 0.6rem; color: var(--faint); font: italic 0.95rem var(--font-heading) }
.legend { align-self: center; font-size: 0.875rem }
.speed { color: var(--faint) }
.speed strong { display: inline-block; min-width: 3ch; text-align: right; color: var(--ivory); font: 1.6rem var(--font-heading) }

@media (max-width: 34rem) {
  .chart { grid-template-columns: minmax(0, 1fr) }
  .legend { display: flex; flex-wrap: wrap; gap: 0 0.3em }
  .speed { width: 100% }
}
