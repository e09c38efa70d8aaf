/*
  Which layout a window gets. The first row that fits applies. Sizes are in pixels at the usual size
  of text, where a rem is 16.

    Window                                           Layout
    Over 896 wide                                    Two columns, from style.css
    Upright, up to 576 wide and at least 454 high    One column, pinned
      if it's up to 640 high                           and cramped
      if it's up to 592 high, or 2 by 3 or squarer     and with the lists last
    Any other that's 2 by 3 or taller                One column, pinned
    Any other, or paper                              One column, all of which scrolls

  Where it's pinned, the count, the room and its tools stay on the screen, and the rest slides under
  them. The page's scroll padding is their height, so what takes the focus comes out from under.
*/

:global(:root) {
  --count-height: 2.75rem;

  /* The room is 3 by 2, and as wide as the window less the screen's padding of 0.75rem a side. */
  --full-room-height: calc((100vw - 2 * 0.75rem) / 1.5);
  --room-height: var(--full-room-height);

  /* The easel's gap of 0.6rem and a phone's toolbar of 6.6rem, rounded up. */
  --tools-height: 7.25rem;

  --pinned-height: calc(var(--count-height) + var(--room-height) + var(--tools-height));
}

.drawer { flex: 1; min-height: 0; overflow-y: auto; scrollbar-width: thin; padding: 2px }

/* One column. */
@media (width <= 56rem) {
  .screen { display: flex; flex-direction: column; gap: 0.6rem }
  .panel { display: contents }

  /* No finger covers the count above the room, and the lists are in view just under it. */
  .masthead { order: 1 }
  .count { order: 2 }
  .easel { order: 3 }
  .save-warning { order: 4 }
  .drawer-tabs, .drawer { order: 5 }
  .innocence { order: 6 }

  .count { height: var(--count-height); margin-block: -0.25rem -0.6rem; padding-top: 0.25rem }
  .drawer { flex: none; max-height: 16rem }

  /* These say where they stop, if they're pinned. */
  .count { top: 0 }
  .easel { top: var(--count-height) }
}

/* A tall window is pinned. */
@media screen and (width <= 56rem) and (aspect-ratio <= 2 / 3) {
  .count, .easel { position: sticky; z-index: 1; background: var(--background) }
  :global(html:has(.workshop)) { scroll-padding-top: var(--pinned-height) }
}

/* So is an upright phone, down to the 454 pixels that README.md promises, which is 28.375rem. */
@media screen and (orientation: portrait) and (width <= 36rem) and (height >= 28.375rem) {
  .count, .easel { position: sticky; z-index: 1; background: var(--background) }
  :global(html:has(.workshop)) { scroll-padding-top: var(--pinned-height) }

  /* Cramped. The room, the toolbar and the rows all give way, so that a whole row still fits. */
  @media (height <= 40rem) {
    :global(:root) {
      /* A row with a name and three lines of remarks is 5.2rem, and this leaves a little over. */
      --row-height: 5.5rem;

      /* The toolbar grows by about half a rem, when its subject is as tall as it may be. */
      --tools-height: 7.75rem;

      --spare-height: calc(100svh - var(--count-height) - var(--tools-height) - var(--row-height));
      --room-height: min(var(--full-room-height), var(--spare-height));
    }

    /* For stage.css. */
    .screen { --widest-room: calc(var(--spare-height) * 1.5) }

    /* For toolbar.css. That's a name and about two lines of remarks, and the rest scroll. */
    .screen { --tallest-subject: 3.8rem; --subject-overflow: auto }

    /* For inventory.css. */
    .screen { --remark-lines: 3; --remark-overflow: hidden }
  }

  /* The lists last. At the page's end, the innocence score would push that row under the tools. */
  @media (height <= 37rem) or (aspect-ratio >= 2 / 3) {
    .screen { padding-bottom: 0 }
    .drawer-tabs, .drawer { order: 7 }
  }
}

/* The buttons stay beside the title, so that the room and its tools still fit the window. */
@media (56rem < width < 70rem) {
  .move span { display: none }
}

/* There's one row for the buttons, even on a small phone. */
@media (max-width: 36rem) {
  .masthead .row { --gap: 0.15rem; flex: 1 1 100%; flex-wrap: nowrap }
  .masthead .row :global(.ghost) { flex: 1; width: auto; min-width: 0; padding-inline: 0 }
}

/* A moving elephant changes dozens of stretches at once, and fading them all slows the drag. */
.screen.placing :global(:is(.stretch path, .stretches span)) { transition: none }
