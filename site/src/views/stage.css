/* A cramped workshop_screen.css sets the limit. */
.frame { width: min(100%, var(--widest-room, 100%)); margin-inline: auto }

.room { touch-action: none }
.room.placing, .room :global(.piece), .handle { cursor: grab }
.room.holding, .room.holding :global(*) { cursor: grabbing }

.box {
  fill: none;
  stroke: var(--accent-ink);
  stroke-width: 1.25px;
  stroke-dasharray: 5 4;
  vector-effect: non-scaling-stroke;
  pointer-events: none;
}

.handle circle { fill: var(--accent-ink) }

.handle path {
  fill: none;
  stroke: white;
  stroke-width: 20;
  stroke-linecap: round;
  stroke-linejoin: round;
}

@media (max-width: 36rem) {
  .handle { scale: 2 }
}
