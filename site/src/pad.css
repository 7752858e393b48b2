.pad { position: relative; background: radial-gradient(closest-side, #3a2718, transparent) }

/* The trail of a drag that leaves the pad is cut off, so it can't show through what's around it. */
svg { display: block; width: 100%; overflow: hidden; cursor: grab; touch-action: none; user-select: none }
svg > * { pointer-events: none }
.held svg { cursor: grabbing }

/* The dial glides home when it's let go, and follows the hand at once while it's held. */
.center { transition: translate 0.4s ease-out, scale 0.4s ease-out }
.held .center { transition: none }

.trail { fill: none; stroke: #fff1d640; stroke-width: 2; stroke-linejoin: round }

.hint {
  min-height: 1.25rem;
  margin: 0 0 0.5rem;
  text-align: center;
  color: var(--buzz);
  font: italic 1rem var(--font-heading);
}

.notice {
  position: absolute;
  inset: 0.2rem 0 auto;
  margin: 0;
  color: var(--buzz);
  text-align: center;
  pointer-events: none;
}

@media not (pointer: coarse) {
  .touch-only { display: none }
}

.hover-switch { width: fit-content; margin: 0.6rem auto 0; color: var(--faint); font-size: 0.85rem }

@media (pointer: coarse) {
  .hover-switch { display: none }
}
