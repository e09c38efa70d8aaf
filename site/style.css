@import "stet/look";

@palette { color: #b8432b; gray: warm }

:root {
  --font-heading: "Iowan Old Style", "Palatino Linotype", Palatino, Georgia, "Liberation Serif", serif;

  /* The picture is ink on paper, in dark mode too. */
  --guide: #5d6f94;
  --traced: #0f8a6a;
}

/* The room. Lengths inside it are in tenths of a pixel. */

.room { display: block; width: 100%; height: auto; user-select: none; -webkit-user-select: none }
.wall { fill: #faf4e6 }
.floor { fill: #f1e6cf }
