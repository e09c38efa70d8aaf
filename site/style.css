@import "stet/look";

@palette { color: #b8432b; gray: warm }

:root {
  --font-heading: "Iowan Old Style", "Palatino Linotype", Palatino, Georgia, "Liberation Serif", serif;

  /* The picture is ink on paper, in dark mode too. */
  --ink: #33291f;
  --guide: #5d6f94;
  --traced: #0f8a6a;
}

/* The room. Lengths inside it are in tenths of a pixel. */

.room { display: block; width: 100%; height: auto; user-select: none; -webkit-user-select: none }
.wall { fill: #faf4e6 }
.floor { fill: #f1e6cf }

.ink { stroke: var(--ink); stroke-width: 19; stroke-linecap: round; stroke-linejoin: round; fill-rule: evenodd }
.tone-line { fill: none }
.tone-paper { fill: #fffdf7 }
.tone-wood { fill: #f2e2c9 }
.tone-leaf { fill: #e3ecd5 }
.tone-rose { fill: #f9e2d9 }
.tone-sky { fill: #e3edef }
.tone-gold { fill: #fbefc8 }

.thumbnail { display: block; overflow: visible }
.thumbnail .ink { stroke-width: 0.8px; vector-effect: non-scaling-stroke }
