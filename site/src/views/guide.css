.guide { pointer-events: none }
.guide-body { fill: var(--guide); opacity: 0.07 }
.guide-eye { fill: var(--guide); opacity: 0.5 }

.stretch path {
  fill: none;
  stroke: var(--guide);
  stroke-width: 70;
  stroke-linecap: round;
  stroke-linejoin: round;
  opacity: 0.32;
  transition: stroke 0.2s, opacity 0.2s;
}

.stretch text {
  fill: var(--guide);
  font-size: 115px;
  font-weight: 600;
  text-anchor: middle;
  dominant-baseline: central;
  paint-order: stroke;
  stroke: var(--paper);
  stroke-width: 30;
  stroke-linejoin: round;
}

.stretch.traced path { stroke: var(--traced); opacity: 0.6 }
.stretch.traced text { fill: var(--traced) }

@media (max-width: 36rem) {
  .stretch text { font-size: 190px }
}
