.shelf { display: grid; grid-template-columns: repeat(auto-fill, minmax(4.6rem, 1fr)); gap: 0.3rem }

button {
  display: grid;
  justify-items: center;
  align-content: start;
  gap: 0.2rem;
  padding: 0.45rem 0.1rem 0.3rem;
  border-radius: 0.5rem;
  background: var(--paper);
  color: var(--ink);
  font-size: 0.7rem;
  line-height: 1.15;
  text-align: center;
  cursor: grab;
  user-select: none;
  -webkit-user-select: none;
}

button:hover { background: #f5e9cd }
button :global(.thumbnail) { width: 3.5rem; height: 2.9rem }

.carried {
  position: fixed;
  z-index: 10;
  translate: -50% -50%;
  box-shadow: 0 4px 12px #33291f55;
  pointer-events: none;
}

@media (max-width: 56rem) {
  .shelf {
    grid-template: auto auto / none;
    grid-auto-flow: column;
    grid-auto-columns: 4.9rem;
    overflow-x: auto;
  }
}
