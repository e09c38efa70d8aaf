.help { width: min(46rem, 100vw - 1.5rem); max-width: none }
h2 { outline: none }
ol { display: grid; gap: 0.5rem; padding-inline-start: 1.25rem }
footer { display: flex; justify-content: end }

.help :global(dl.shortcuts) {
  display: block;
  columns: 11rem;
  column-gap: 1.75rem;
  font-size: 0.85rem;
}

.help :global(dl.shortcuts > *) { break-inside: avoid }
