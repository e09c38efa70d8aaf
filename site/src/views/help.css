.help { width: min(42rem, 100vw - 1.5rem); max-width: none }
h2 { outline: none }
ol { display: grid; gap: 0.5rem; padding-inline-start: 1.25rem }
footer { display: flex; justify-content: end }
.help :global(dl.shortcuts) { font-size: 0.875rem }
