/* With no panel at the side, the count goes above the room, where no finger covers it. */
@media (max-width: 56rem) {
  .screen { --count-height: 2.75rem; display: flex; flex-direction: column; gap: 0.6rem }
  .panel { display: contents }
  .masthead { order: -4 }
  .easel { order: -2 }

  .count {
    order: -3;
    height: var(--count-height);
    margin-block: -0.25rem -0.6rem;
    padding-top: 0.25rem;
  }
}

/* On an upright phone, the lists slide under the count, the room and its tools. */
@media screen and (max-width: 56rem) and (max-aspect-ratio: 2 / 3),
  screen and (max-width: 36rem) and (min-height: 28.375rem) and (orientation: portrait) {
  .count, .easel { position: sticky; z-index: 1; background: var(--background) }
  .count { top: 0 }
  .easel { top: var(--count-height) }

  /* What takes the focus is scrolled out from under them. */
  :global(html:has(.tracing)) { scroll-padding-top: calc(100vw * 2 / 3 + 9rem) }
}

/* A short one keeps space under them for a row. The 16rem is all but the room, at its tallest. */
@media screen and (max-width: 36rem) and (28.375rem <= height <= 40rem)
  and (orientation: portrait) {
  .easel :global(.frame) { width: min(100%, (100svh - 16rem) * 1.5); margin-inline: auto }
  .easel :global(.subject) { max-height: 3.8rem; overflow-y: auto; align-items: safe center }

  .panel :global(.remarks) {
    display: -webkit-box;
    -webkit-box-orient: vertical;
    -webkit-line-clamp: 3;
    overflow: hidden;
  }

  :global(html:has(.tracing)) {
    scroll-padding-top: min(100vw * 2 / 3 + 9.5rem, 100svh - 5.5rem);
  }
}

/* Where the innocence score would push that row under the tools, the lists come last. */
@media screen and (max-width: 36rem) and (min-height: 28.375rem) and (orientation: portrait)
  and ((max-height: 37rem) or (min-aspect-ratio: 2 / 3)) {
  .screen { padding-bottom: 0 }
  .panel > :global(.score) { order: 0 }
}

/* The buttons stay beside the title, so that the room and its tools still fit the window. */
@media (56rem < width < 70rem) {
  .move span { display: none }
}

/* There's one row for the buttons, even on a small phone. */
@media (max-width: 36rem) {
  .masthead .row { --gap: 0.15rem; flex: 1 1 100%; flex-wrap: nowrap }
  .masthead .row :global(.ghost) { flex: 1; width: auto; min-width: 0; padding-inline: 0 }
}

/* A moving elephant changes dozens of stretches at once, and fading them all slows the drag. */
.screen.placing :global(:is(.stretch path, .stretches span)) { transition: none }
