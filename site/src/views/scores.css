.score { display: grid; gap: 0.35rem }
header { display: flex; align-items: baseline; gap: 0.5rem }
small { color: var(--muted-foreground) }
h2 { margin: 0; font-size: 1.15rem }
strong { margin-inline-start: auto; white-space: nowrap; font-variant-numeric: tabular-nums }

.stretches { display: flex; gap: 1px; height: 0.7rem }

.stretches span {
  flex: 1;
  border-radius: 2px;
  background: var(--border);
  transition: background 0.2s;
}

.stretches .traced { background: var(--traced) }

.gauge { height: 0.7rem; overflow: hidden; border-radius: 2px; background: var(--border) }
.gauge div { height: 100%; background: #d9a032; transition: width 0.2s }

/* Above the room, the count takes one line and a thin bar. */
@media (max-width: 56rem) {
  .tracing { grid-template-columns: auto 1fr auto; align-items: baseline; gap: 0.15rem 0.5rem }
  .tracing header { display: contents }
  .tracing small { grid-area: 1 / 2; overflow: hidden; white-space: nowrap }
  .tracing .stretches { grid-column: 1 / -1; height: 0.35rem }
}
