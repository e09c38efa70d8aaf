.room { cursor: crosshair; touch-action: manipulation; outline: none }
.room.over { cursor: default }
.frame:has(.room:focus-visible) { outline: 2px solid var(--ring); outline-offset: 2px }

.room :global(.furniture) { transition: stroke-opacity 0.9s }
.squint-1 :global(.furniture) { stroke-opacity: 0.68 }
.squint-2 :global(.furniture) { stroke-opacity: 0.44 }
.squint-3 :global(.furniture) { stroke-opacity: 0.22 }
.room.over :global(.furniture) { stroke-opacity: 0.45 }
.room :global(.silhouette) { animation: appear 1.4s 0.9s both }

.telltales path { fill: none; stroke: var(--ink); stroke-width: 19; stroke-linecap: round }

/* The color runs round the elephant, one stretch after another. */
.telltales .found {
  stroke: var(--accent-ink);
  stroke-width: 42;
  animation: appear 0.35s calc(var(--order) * 25ms) both;
  transition: stroke 1.4s 0.9s;
}

.over .telltales .found { stroke: #27365c }

.miss { fill: var(--guide); animation: vanish 2.5s both }
.lens { display: none; fill: var(--accent-ink); opacity: 0.35 }
.room:focus-visible .lens { display: inline }

@keyframes appear { from { opacity: 0 } }
@keyframes vanish { from { opacity: 0.6 } to { opacity: 0 } }

@media (prefers-reduced-motion: reduce) {
  .telltales .found, .room :global(.silhouette) { animation: none }
}
