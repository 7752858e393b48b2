.face { fill: #1b120c; stroke: #6b4e2a; stroke-width: 2; transition: stroke 0.25s }
.buzzing .face { stroke: var(--buzz); stroke-width: 4; transition: none }
.ticks { fill: none; stroke: #6b4e2a; stroke-width: 6; stroke-dasharray: 0.08 0.92 }
.track { fill: none; stroke: #fff1d60d; stroke-width: 26 }
.arrow { fill: none; stroke: #fff1d659; stroke-width: 2.5; stroke-linecap: round; stroke-linejoin: round }

.sector { fill: #d9a44129; stroke: #d9a44166 }
.stroke-number { fill: var(--brass); text-anchor: middle; dominant-baseline: central }

.line path { stroke: var(--faint); stroke-dasharray: 3 4 }
.line text { fill: var(--faint); font-style: italic; text-anchor: middle }

.mark { color: var(--buzz) }
.mark path { fill: none; stroke: currentColor; stroke-linecap: round; opacity: 0.4 }
.mark circle { fill: currentColor; stroke: currentColor }
.mark.hit { color: var(--hit) }
.mark.stray { color: var(--miss) }
.mark.stray circle { fill: #1b120c }

.arm { fill: none; stroke: var(--brass); stroke-width: 9; stroke-linecap: round }
.hub { fill: var(--brass); stroke: #7a5720; stroke-width: 2 }
.slot { stroke: #5c3f14; stroke-width: 2.5; stroke-linecap: round }
.knob { fill: var(--ivory); stroke: #b9a583; stroke-width: 2 }
.buzzing .knob { fill: var(--buzz) }

.guide circle { fill: var(--beat); fill-opacity: 0.18; stroke: var(--beat) }
