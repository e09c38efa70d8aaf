@import "stet/look";

@palette { color: #b8432b; gray: warm }

:root {
  --font-heading: "Iowan Old Style", "Palatino Linotype", Georgia, "Liberation Serif", serif;

  /* The picture is ink on paper, in dark mode too. */
  --paper: #faf4e6;
  --ink: #33291f;
  --accent-ink: #c2452a;
  --guide: #5d6f94;
  --traced: #0f8a6a;
}

/* Each screen has a masthead, the picture on its easel, and a panel at the side. */

.screen {
  display: grid;
  grid-template: auto minmax(0, 1fr) / minmax(0, 1fr) 21.5rem;
  gap: 0.75rem 1.5rem;
  height: 100dvh;
  min-height: 34rem;
  max-width: 110rem;
  margin-inline: auto;
  padding: 0.9rem 1.5rem 1rem;
}

.screen.solo {
  grid-template-columns: minmax(0, 1fr);
  max-width: max(39rem, (100dvh - 11.5rem) * 1.5 + 3rem);
}

.masthead {
  grid-column: 1 / -1;
  display: flex;
  flex-wrap: wrap;
  align-items: center;
  justify-content: space-between;
  gap: 0.5rem 1rem;
}

h2 { font-family: var(--font-heading) }
.masthead h1 { margin: 0; font-size: 1.75rem; line-height: 1.15 }
.masthead h1:focus { outline: none }
.masthead p { margin: 0; color: var(--muted-foreground) }
.masthead .row { --gap: 0.35rem }

/* The picture is as large as it can be while what's under it stays in the window. */
.easel {
  display: grid;
  align-content: start;
  gap: 0.6rem;
  width: 100%;
  max-width: max(36rem, (100dvh - 11.5rem) * 1.5);
  margin-inline: auto;
}

.frame {
  position: relative;
  overflow: hidden;
  border-radius: 0.6rem;
  box-shadow: 0 1px 3px #33291f33, 0 8px 24px #33291f1f;
}

.panel { display: flex; flex-direction: column; gap: 0.9rem; min-height: 0 }

@media (max-width: 56rem) {
  .screen {
    grid-template: none / minmax(0, 1fr);
    align-content: start;
    height: auto;
    padding: 0.75rem;
  }

  .masthead h1 { font-size: 1.45rem }
  .panel { gap: 0.6rem }
}

/* The room. Lengths inside it are in tenths of a pixel. */

.room { display: block; width: 100%; height: auto; user-select: none; -webkit-user-select: none }
.wall { fill: var(--paper) }
.sprig { fill: #f0e5cc }
.floor-far { stop-color: #e8d8b8 }
.floor-near { stop-color: #f5ecd8 }

.ink {
  stroke: var(--ink);
  stroke-width: 19;
  stroke-linecap: round;
  stroke-linejoin: round;
  fill-rule: evenodd;
}

.tone-line { fill: none }
.tone-paper { fill: #fffdf7 }
.tone-wood { fill: #f2e2c9 }
.tone-leaf { fill: #e3ecd5 }
.tone-rose { fill: #f9e2d9 }
.tone-sky { fill: #e3edef }
.tone-gold { fill: #fbefc8 }

.thumbnail { display: block; overflow: visible }
.thumbnail .ink { stroke-width: 0.8px; vector-effect: non-scaling-stroke }

.swatch { flex: none; padding: 0.25rem; border-radius: 0.4rem; background: var(--paper) }
.swatch .thumbnail { width: 2.4rem; height: 2.4rem }

.silhouette { fill: var(--guide); pointer-events: none }
.silhouette path { opacity: 0.42 }
