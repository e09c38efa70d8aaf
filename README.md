# The Elephant in the Room

This is a web page for making a hidden-figure puzzle. You arrange the furniture in a line drawing
until its edges trace a faint elephant, while keeping the room as innocent as you can. Then the
guide goes, and you get a link in which a friend can hunt for the animal.

To start it, run this in the project's folder, and open http://127.0.0.1:8080.

    stet run --watch

It works with a mouse, a finger or the keys, which How to play lists. Your room is saved in the
browser, and nothing is sent anywhere. It's written in Stet, whose pages are experimental, and it
has only been tried in Chromium.

## A first game

1. A first visit opens on an empty room, and Traced says "0 of 43".
2. Click **Bookcase** under Furniture, and press Shift and the right arrow nine times.
3. Click **Snap**. Stretches 8, 9, 34 and 35 turn green, on the trunk and the front leg.
4. Click **Suggest a piece** until the page says "That's an elephant." Suggestions are random, and
   it takes about a dozen.
5. Click **Finish**, and then **Copy the link**.
6. Open that link in another tab. It asks "Where is its trunk?" Click the trunk, the ear and the
   tail as you're asked for them, and it says "You found the elephant!"

## What's proved, and what's only tested

The proofs cover the rules, and not the page that uses them. They say nothing about a call that
panics, as one would on numbers large enough to overflow. The words here are explained under
[The rules](#the-rules).

These are **proved**:

- A stretch is traced exactly as the rule for tracing says. The score counts each traced stretch
  once. Finish, a link's hunt and the hunt's colored ink all go by that rule.
- The workshop asks for the fewest stretches that make nine tenths, and offers Finish exactly when
  the room can be finished.
- A room's picture is the shapes of each shown piece, once, from the back to the front, and nothing
  else. Each dash of the answer lies on an edge that follows a traced stretch, and its ends and its
  middle can be seen.
- A room has at most 60 pieces. Adding, moving, removing, hiding or restacking one leaves the others
  and the elephant as they were. Restacking gives the layer that's asked for, or the nearest.
- Hiding a piece and showing it again gives the very same room. Hiding it gives the same picture and
  link as removing it. It has no say in innocence, and the search under a press never finds it.
- Placing the elephant changes no piece. It's refused only if the elephant would fit nowhere, and
  otherwise gives the turn and flip that were asked for, and the nearest size and place that are
  allowed. The elephant keeps its stretches, and their marks move with it.
- Snap changes only the place, turn and size of what's snapped. A suggestion only adds one piece.
- Every shown piece is judged, and a room scores 100% only if nothing odd is found about any.
- A hunt has just the traced parts to find, and a guess is right exactly as the rule says.
- Packing a piece, or the elephant and its placing, into a link changes nothing about it.

These are **checked on every call**, and it's proved that they are:

- The whole elephant is inside the margin, even when it comes from a save or a link.
- A room can be finished, or hunted in, exactly when nine tenths of it are traced.
- Snap keeps to its limits and never lowers the count, and a suggested piece always raises it.

Everything else is **only tested**, including these:

- The geometry under tracing: which point of an edge is nearest, what a shape covers, turning and
  sizing, that the marks lie on the outline that's drawn, and that no two numbers are the same part
  of it.
- That Snap and suggestions aim by the rule, ignore hidden pieces, and find anything at all. In the
  tests, suggestions alone finish each elephant, whether it's flipped, small, large or turned.
- Finding what's odd about a piece.
- The ear's shape, warm and cold, which part the question names, and when a hunt ends.
- That the answer has any dashes, that they stop where an edge leaves the elephant, and that they're
  short enough for three points to do.
- A link as a whole, and that earlier links and saves still open.
- All that the page does: its keys, buttons, selection, dragging, Undo, saving, messages and layout.
- What reaches the screen and the download. Page tests read the shapes back, and test/picture.py
  compares Chromium's pixels with a plain painting of them. It looks at the example on a laptop, a
  phone and paper. On the laptop it also tries every kind of furniture, and a hidden piece with a
  moved elephant. It would miss a line within about 3 pixels of a real one, or one that's as faint
  as the wallpaper and isn't a stroke.

## The rules

The picture is 960 by 640 pixels at full size, and distances are in those pixels, whatever the
elephant's size. A piece is drawn as *shapes*, each of them one stroke of the pen, made of straight
*edges*. A *wash* is flat color, and a shape that's filled with one *covers* what's behind it. A
*hidden* piece is one that the player has switched off.

Three rules must always hold:

- **Only visible edges that agree with the outline in position and direction count as tracing it.**
- **Each numbered stretch is credited once,** however many objects follow it.
- **The finished picture has no line that doesn't belong to an object.** The wallpaper and the floor
  are washes with no outline, and are never scored. Even the hunt's answer is only a wash, and
  dashes that color the furniture's own ink.

### Tracing

The outline is cut into numbered *stretches*, and each is checked at six *marks*. A stretch is
traced when at least five of them are followed. An edge follows a mark when all of these hold:

- It runs within 19.8 degrees of the outline's direction there.
- Its nearest point is within 6 pixels of the mark, inside the picture, and not covered.
- It's part of an unbroken run of its own stroke, at least 5 pixels long as the piece is sized, all
  within those 19.8 degrees. So dots and corners don't count. The rest of the run may be further
  off, or covered. It may pass a repeated point, double back at a sharp tip, or go once round a
  closed stroke.

Snap moves a piece or the elephant by up to 30 pixels, 12 degrees and 15 points of size, including
any shift in from the margin. Suggestions are unlimited.

### The pieces

- A room holds 60 pieces, hidden ones included. Each is sized from 50% to 200%, and its middle stays
  in the picture.
- The eye beside a piece under In the room hides or shows it, and V hides the selected piece.
  Neither changes any place, turn, size, flip or layer.
- A hidden piece isn't drawn, pressed, downloaded, linked or counted on the finished screen. The
  scores, Snap and suggestions are those of the room without it. Its row is dimmed and says Hidden,
  and can still be dragged to another layer.

### The elephant

- New room has four elephants. Its "Face the other way" is the same mirroring as Flip, and starts as
  the elephant is.
- Move the elephant, or M, selects it. It takes any whole turn, and any whole size from 60% to 140%.
  It turns, grows and flips about the point of it that starts at (480, 320), which is its place.
- Its outline, with ear and tail, always stays at least 20 pixels inside every side. A move slides
  along that margin. A turn, size or flip shifts it in by the least distance, or is refused if no
  shift would do.
- Everything goes by the elephant as it's placed. A stretch's number keeps its distance from the
  outline, unless that would push it out of the picture.

### Selecting and dragging

- While the elephant is selected, a drag anywhere in the picture moves it, and never the furniture,
  and a click on the bare wall or floor does nothing. Escape, Done, turning off the guide, selecting
  a piece or bringing one in lets go of it.
- A plain click selects the piece that's under the pointer when the button comes up.
- A hidden piece can't be selected, by N or by its row. A piece is let go of however it comes to be
  hidden, and showing it doesn't select it.
- A drag ends where it is at any edit, at Finish, and when the elephant is selected, let go of or
  refused a turn or size. Escape calls it off.
- A piece grows by = or the number pad's +, and not by Shift and =. The keys [ and ] do nothing with
  AltGr or Option.

### Innocence

A piece starts at 100. It loses 40 each for being out of place and for cutting through a nearer
piece, up to 50 for a tilt, up to 35 for an odd size, 25 each for being heaped, buried or mostly
elephant, and 20 for being the fourth of its kind. The room gets the average, less 5 for each bare
corner. Shares of a piece's lines are estimated from about 60 points.

- The wall meets the floor 440 pixels down. A wall piece may hang 50 pixels below that, a rug may
  reach 12 above it, and a pendant may hang 12 below the ceiling.
- Off the floor, a thing such as a teapot stands only on a seat, a shelf (a bookcase's too), a sill,
  or the top of a table, dresser, bookcase, pouffe or book pile. The middle of its foot has to be
  within 12 pixels of that surface, and above the bottom of the piece that has it. That piece may be
  in front or behind, and turned by up to 19 degrees. No piece that's stacked between the two may
  cover the point 4 pixels under the surface, where that's nearest the foot.
- The wall is behind a rug, and a rug is behind whatever stands on the floor. There, a piece is
  nearer if it reaches more than 12 pixels lower. A thing is as near as the furniture that it stands
  on. A pendant, and anything that floats, could be at any depth.
- A piece that's drawn over a nearer one cuts through it if more than a tenth of either one's lines
  lie on the other's washes. Of several, the backmost is named.

### Finishing and hunting

- Finish needs nine stretches in ten, and any innocence will do. It gives a link and a picture to
  print, and says how many hidden pieces the link leaves out. Keep arranging returns to the
  workshop, but the browser's Back doesn't.
- A friend is asked for the trunk, the ear and the tail, less any with no traced stretch. They may
  squint three times, and the hunt lasts until they find all or give up.
- A guess is right within 35 pixels of any mark of the part, traced or not, or anywhere inside the
  ear. So one in the middle of a wide trunk can miss, and one on another part can be cold.

### Links

- A link holds the elephant, its placing and the shown pieces. Anyone who decodes it can see them.
- It's scored when it's opened. With less than nine tenths traced there's no hunt, and the page
  gives the count and offers to take the room apart. Only a link that can't be read is said to have
  been cut short, which includes one whose elephant breaks its limits.
- Any run of spaces, quotation marks and `. , ; : ! ? ) ] >` at its very end is ignored, plain or
  escaped. That never mends a link that's cut short. A link has no checksum, though, so if `-`, `_`,
  `+` or `/` takes the place of a lost last character, it may be read as the last piece's turn.
- A page from before the elephant could be moved reads only links in which it hasn't been.

### Saving and Undo

- One room is saved, with what's hidden, and it's scored afresh when it's opened. Earlier saves
  still open. An older page shows every piece of a newer save, and puts its elephant in the middle.
- Each edit, including hiding, showing and placing the elephant, is one step for Undo, together with
  any drag that it ended. Undo keeps every step until the page is left or another tab changes the
  room.
- After New room or Take this room apart, the old room is only in Undo, and both dialogs say how
  long that lasts. The second asks only if there's furniture to lose, hidden or not. Undoing that
  step may leave one of the old room's pieces selected.
- If the save can't be read, as when its elephant breaks its limits, the workshop says so until
  that's dismissed or the room is changed. Dismissing saves nothing, so the next visit says so
  again. A readable save from the first version stands in meanwhile. An unreadable one is announced
  only while there's no readable newer one.

### On a phone

- The traced count is above the room. Held upright, the count, the room and its tools stay on the
  screen while the lists scroll under them, with space for a whole row. That holds down to a page of
  320 by 454, at the usual size of text.
- Up to 640 high, the room shrinks if it must, a row's remarks stop at three lines, and the selected
  piece's scroll. Up to 592 high, or on a squarer page, the innocence score comes before the lists.

## Working on it

    stet test              # checks the code and runs its tests, some of them in Chromium
    stet test --scripts    # also checks the built page's pixels and a crash, which needs Python 3
    stet prove             # proves its claims
    stet release           # writes the site to site/dist

Whether a save can be read depends on the elephants' drawings and on the code that reads and places
them, so `stet check` stops a change to those until it's been accepted (`stet doc SCHEMAS`).

| In site/src | |
|-|-|
| rules/ | The rules, with no vars or views. Start with tracing.stet |
| drawings/ | The furniture and the elephants, as paths that are read when the page is built |
| state/ | The room that's being arranged, and its saves, Undo, drag, selection and commands |
| views/ | The three screens, each view beside its styles. workshop_screen.css lists the layouts |
| helpers.tests | What the tests share. Each other test is beside the code that it's about |

The page uses Stet's look, icons, dialogs, toasts, tabs, tooltips, shortcuts, undo and sortable
list, and that list's dragging for the shelf. It leaves out extra/zoomable, because the elephant has
to be seen whole, and a drag or a click on the picture already means a move or a guess. Pieces in
the room are dragged by the page's own code, since a finger has to move them at once, without the
rest that sortable waits for. The warning about a save is an alert, since a toast that stayed would
cover part of the shelf.
