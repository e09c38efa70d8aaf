# The Elephant in the Room

Arrange the furniture in a line drawing so that its edges secretly hold a whole elephant, and then
challenge a friend to spot it.

- **Trace it.** Click or drag furniture into the room, and move, turn, size, flip and restack it
  until its edges run along the faint elephant. Snap does the fine work, and Suggest a piece helps
  if you're stuck. New room has four elephants, each facing either way.
- **Keep it innocent.** The page says what looks odd about each piece, such as that it floats,
  leans, or is more elephant than furniture.
- **Finish.** With nine tenths traced, the guide can go. You get a link that holds the whole room,
  and a picture to print.
- **Hunt.** Your friend is asked for the trunk, the ear and the tail, and may squint three times.

The first screen links to a finished room to hunt in. Your own room is saved in the browser, and
nothing is sent anywhere. It works with a mouse, a finger or the keys, which How to play lists.

    stet run --watch    # serves it at http://127.0.0.1:8080
    stet test           # checks the code and runs its tests, some of them in Chromium
    stet prove          # proves its claims
    stet release        # writes the site to site/dist

It's written in Stet, whose pages are experimental. It has only been tried in Chromium.

## The rules, and how they're kept

The picture is 960 by 640 pixels at full size. Each stretch of the elephant is checked at six marks.
The proofs say nothing about a call that panics, as one would on coordinates large enough to
overflow.

**Only visible edges that agree with the outline in position and direction count.** It's proved that
a stretch is credited exactly when at least five of its marks are followed. A mark is followed only
by an edge that passes within 6 pixels, at under 20 degrees, at a point that's inside the picture
and that no nearer shape covers. It's also proved that the search misses no edge that the rule
accepts. The geometry beneath that is only tested, against plainer versions: which point of an edge
is nearest, and what a shape covers. So are placing a drawing, and cutting the outline into marks.

**Each numbered stretch is credited once.** It's proved that no number is in the score twice, and
that the score is never more than the whole elephant.

**The finished picture has no line that doesn't belong to an object.** It's proved that the list of
shapes which is scored and printed has every piece's shapes and no others. That the screens and the
download draw just those is tested, path by path. The wallpaper and the floor are washes with no
outline. Even the answer adds no line: it's a wash, and the furniture's own ink in another color.

These are proved too:

- A room has at most 60 pieces. Adding, moving or removing one leaves the others as they were, and
  restacking loses none.
- Packing a piece into a link changes nothing about it. The link as a whole is only tested.
- A room scores 100% for innocence only if no piece is doubted. Finding the doubts is only tested,
  and how much of a piece shows is an estimate from about 60 points.

These hold because the code checks them on every call, and it's proved that it does:

- A room can be finished, or hunted in, exactly when nine tenths of it are traced.
- Snap never lowers the number of stretches traced, and a suggested piece always raises it. That
  they find anything is only tested. Suggestions alone get each of the four elephants to nine tenths.

Everything else is only tested, including dragging, undo, saving, the layout and which guesses in a
hunt are right.

## What the brief left open

- "Nearly all" is nine stretches in ten. Innocence is a score to be proud of, and doesn't stop you
  from finishing.
- A piece starts at 100 for innocence. It loses 40 for being out of place or cutting through a
  nearer piece, up to 50 for a tilt, up to 35 for an odd size, 25 each for being heaped, buried or
  mostly elephant, and 20 for being the fourth of its kind. The room gets the average, less 5 for
  each bare corner.
- A friend isn't asked for a part that no edge traces.
- A link isn't a secret. Someone who decodes it can see which elephant it holds.

## Where things are

| In site/src | |
|-|-|
| rules/ | The rules, with no vars or views. Start with tracing.stet |
| drawings/ | The furniture and the elephants, as paths that are read when the page is built |
| state/ | The room that's being arranged, its history, and the commands that change it |
| views/ | The three screens, each view beside its styles and its page tests |

The page uses Stet's look, icons, dialogs, toasts, tabs, tooltips, shortcuts, undo and sortable
list, and that list's dragging for the shelf. It leaves out extra/zoomable, because the elephant has
to be seen whole, and a drag or a click on the picture already means a move or a guess. Pieces inside
the room are dragged by the page's own code, since a finger has to move them at once, without the
rest that sortable's dragging waits for.
