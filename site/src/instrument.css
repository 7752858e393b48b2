svg { display: block; width: 100%; user-select: none }

.soundboard { stroke: #24140a; stroke-width: 8 }
.inlay { fill: none; stroke: var(--ivory); stroke-width: 4; stroke-dasharray: 5 6 }
.walnut { fill: #6d4020; stroke: #351d0c; stroke-width: 2 }
.ebony { fill: #2b201a; stroke: #66503b }
.maple, .dog { fill: #efdcb4; stroke: #7a5720 }
.hollow { fill: #24140a }
.peg { stroke: #4b3829; stroke-width: 6 }
.carving { fill: none; stroke: #351d0c; stroke-width: 2.5; stroke-linecap: round }
.sound-hole { fill: none; stroke: #2c1608; stroke-width: 5; stroke-linecap: round }
.grain { stroke: #a9844a; stroke-width: 1.5 }
.axle { fill: none; stroke: var(--brass); stroke-width: 6; stroke-linejoin: round }

.slider { transition: translate 40ms }
.slider.pushed { translate: 0 -5px }
rect.pushed { fill: var(--brass) }
.shaft { stroke: #54331a; stroke-width: 5 }
.tangent { stroke: #c9b48a; stroke-width: 3 }
.pushed .tangent { stroke: var(--buzz); stroke-width: 5 }

.stopped { stroke: #8c7a5c }
.string { fill: none; stroke: #e2d3b2; stroke-width: 1.3 }
.string.thick { stroke-width: 2.4 }
.bowed .string { stroke: #fffbe8; filter: drop-shadow(0 0 2px #fff3c4) }
.bowed .melody { stroke-width: 2.2 }

.bark { fill: #ffe9a833; stroke: #fff3c4; stroke-width: 5; stroke-dasharray: 2 7; opacity: 0; transition: opacity 0.2s }
.buzzing .bark { opacity: 1; transition: none }
.buzzing .trompette { stroke-width: 3 }
.buzzing .dog { fill: white }

.leader { fill: none; stroke: var(--faint) }
text { fill: var(--faint); font-size: 15px; font-style: italic; text-anchor: middle }
text.note { fill: var(--ivory); font-size: 26px; font-style: normal }

@media (prefers-reduced-motion: no-preference) {
  .buzzing .dog { animation: rattle 40ms infinite alternate }
}

@keyframes rattle {
  to { translate: 2px -2px }
}
