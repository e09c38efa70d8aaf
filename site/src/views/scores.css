.score { display: grid; gap: 0.35rem }
header { display: flex; align-items: baseline; justify-content: space-between }
h2 { margin: 0; font-size: 1.15rem }
strong { font-variant-numeric: tabular-nums }

.stretches { display: flex; gap: 1px; height: 0.7rem }
.stretches span { flex: 1; border-radius: 2px; background: var(--border); transition: background 0.2s }
.stretches .traced { background: var(--traced) }
