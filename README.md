# The Elephant in the Room

Arrange the furniture in a line drawing so that its edges secretly hold a whole elephant, and then
challenge a friend to spot it.

- **Trace it.** Click or drag furniture into the room, and move, turn, size, flip and restack it
  until its edges run along the faint elephant. Snap does the fine work, and Suggest a piece helps
  if you're stuck. New room has four elephants, each facing either way.
- **Choose where it hides.** Move the elephant, or the M key, selects the elephant itself. Move,
  turn, size and flip it as you would a piece, so that it hides small in a corner, or upside down.
- **Try it without a piece.** The eye beside a piece under In the room hides it or shows it again,
  like a layer in a drawing program. The V key hides the selected piece.
- **Keep it innocent.** The page says what looks odd about each piece, such as that it floats,
  leans, or is more elephant than furniture.
- **Finish.** With nine tenths traced, the guide can go. You get a link that holds all that's
  shown, and a picture to print.
- **Hunt.** Your friend is asked for the trunk, the ear and the tail, and may squint three times.

The first screen links to a finished room to hunt in. Your own room is saved in the browser, and
nothing is sent anywhere. It works with a mouse, a finger or the keys, which How to play lists.

    stet run --watch       # serves it at http://127.0.0.1:8080
    stet test              # checks the code and runs its tests, some of them in Chromium
    stet test --scripts    # also checks the built page's pixels and a crash, which needs Python 3
    stet prove             # proves its claims
    stet release           # writes the site to site/dist

Whether a save can be read depends on the elephants' drawings and on the code that reads and places
them, so `stet check` stops a change to those until it's been accepted (`stet doc SCHEMAS`).

It's written in Stet, whose pages are experimental. It has only been tried in Chromium.

## The rules, and how they're kept

The picture is 960 by 640 pixels at full size. A piece is drawn as *shapes*, each of them one stroke
of the pen, made of short straight *edges*. A *wash* is flat color, and a shape that's filled with
one covers what's behind it. The elephant's outline is cut into numbered *stretches*, and each is
checked at six points, its *marks*.

**The proofs cover the rules, and not the page that uses them.** It's only tested that each key,
button and drag asks for the right change, and that the page shows, saves and downloads the result.
The proofs also say nothing about a call that panics, as one would on numbers large enough to
overflow.

**Only visible edges that agree with the outline in position and direction count.** It's proved that
a stretch is traced exactly when at least five of its marks are followed, and that an edge follows a
mark exactly when all of these hold:

- It runs within 19.8 degrees of the outline's direction there.
- Its nearest point is within 6 pixels of the mark, inside the picture, and covered by no nearer
  shape.
- It's part of a line, so dots and corners don't count. That means an unbroken run of its own
  stroke, at least 5 pixels long, all within those 19.8 degrees. The run is measured as the piece is
  sized, and may go on round a closed stroke, once. The rest of it may be further off, or covered.

The score, Finish, whether a link's room can be hunted in, and the hunt's colored ink are proved to
go by this rule. That Snap and suggestions aim by it is only tested. So is the geometry under it:
which point of an edge is nearest, what a shape covers, turning and sizing a drawing, and where the
marks lie and point on the outline.

**Each numbered stretch is credited once.** It's proved that no number is credited twice, and that
the score is the count of the stretches that are traced. That no two numbers are the same part of
the outline is tested, for every elephant.

**The finished picture has no line that doesn't belong to an object.** It's proved that a room's
picture is the shapes of each piece that isn't hidden, once, from the back piece to the front one,
and nothing else. The wallpaper and the floor are washes with no outline.

Even the hunt's answer adds no line. It's a wash, and short dashes that color the furniture's own
ink. It's proved that each dash lies on an edge which follows a traced stretch, and that its ends
and its middle can be seen. It's only tested that there are any dashes, that they stop where the
edge leaves the elephant, and that they're short enough for those three points to do.

What reaches the screen and the download is only tested. Page tests read the shapes back, path by
path. Then test/picture.py compares Chromium's pixels with a plain painting of those shapes: covered
edges mustn't show, visible ones must, and no other line may appear, in the picture or just outside
it. It looks at the hunt, the answer, the finished picture and the workshop without its guide, on a
laptop, on a phone in dark mode and with print styles, and at the download. It uses the example
room, and on the laptop a second one with every kind of furniture. Neither has a hidden piece. It
would miss a line within about 3 pixels of a real one, or one that's as faint as the wallpaper and
isn't a stroke.

**The whole elephant is always inside the margin.** That's checked on every call that places it,
even from a save or a link. From that it's proved that the outline, with ear and tail, is at least
20 pixels inside each side. It's also proved that a change is refused only if the elephant would fit
nowhere. Otherwise it gets the turn and flip that were asked for, the nearest size from 60 to 140,
and the nearest place that fits. It keeps its stretches, and their marks move with it. That the
outline which is drawn stays on those marks is only tested.

These are proved too:

- Placing the elephant changes no piece, and so no line of the picture.
- A room has at most 60 pieces. Adding, moving or removing one leaves the others as they were.
  Restacking puts a piece at the layer that's asked for, or the nearest there is, and keeps the
  others in order. None of these changes the elephant.
- Hiding or showing a piece changes nothing else in the room, and hiding it and then showing it
  gives the very same room. Hiding it gives the same picture and the same link as removing it, and
  the search for the piece under a press never finds it. It has no say in any piece's innocence.
  That it can't be selected, and has no say in Snap or suggestions, is only tested.
- Snap changes only the place, turn and size of the piece or the elephant that's snapped. A
  suggestion adds one piece, and leaves the elephant and the other pieces as they were, in order.
- The workshop's score is the one that finishing goes by. It asks for the fewest stretches that make
  nine tenths, and offers Finish exactly when the room can be finished.
- A hunt's parts to find are the trunk, the ear and the tail, less any with no traced stretch. A
  guess is right exactly when it's within 35 pixels of a mark of the part, traced or not. For the
  ear, so is a guess inside it. The ear's shape is only tested. So is that the question names the
  part which is being judged, and that the hunt lasts until all are found or the friend gives up.
- Packing a piece, or the elephant and its placing, into a link changes nothing about it. The link
  as a whole is only tested, as is that earlier links and saves still open.
- Every piece that isn't hidden is judged, and a room scores 100% for innocence only if nothing odd
  is found about any of them. Finding what's odd is only tested, and how much of a piece shows is an
  estimate from about 60 points.

These hold because the code checks them on every call, and it's proved that it does:

- A room can be finished, or hunted in, exactly when nine tenths of it are traced.
- Snap, of a piece or of the elephant, never lowers the number of stretches traced, and goes no
  further than 30 pixels, 12 degrees and 15 points of size. A suggested piece always raises that
  number. That they find anything is only tested. In the tests, suggestions alone get each elephant
  to nine tenths, facing either way, and when it's small, large, on end or upside down.

Everything else is only tested, including dragging, undo, saving, the messages about links and
saves, the layout and whether a miss is warm or cold.

## Placing the elephant

- Its place is wherever the point of it that starts at (480, 320) now lies, and it turns, grows and
  flips about that point. It takes any whole turn, and any whole size from 60 to 140.
- Its outline, with ear and tail, stays at least 20 pixels inside every side. A move stops at that
  margin and slides along it. A turn, size or flip shifts it in by the least distance, or is refused
  if no shift would do. A save or a link whose elephant breaks these limits can't be read.
- While it's selected, a drag anywhere in the picture moves it, and never the furniture. Escape,
  Done, selecting a piece or hiding the guide lets go of it. A plain click on a piece selects that
  piece, as does bringing one in from the shelf. A click on the bare wall or floor does nothing.
- Selecting the elephant or letting go of it ends a drag where it is, and so does a refused change.
  Escape calls the drag off, as it does a piece's.
- Snap eases it onto the furniture, within a piece's limits, and never lowers the count. A shift in
  from the margin counts toward those limits.
- It keeps its stretches, their numbers and their marks. Distances stay in pixels of the picture at
  any size, and everything goes by the elephant as it's placed. A number keeps its distance from the
  outline, unless that would push it out of the picture.
- Flip is the same mirroring as New room's "Face the other way", which starts as the elephant is.
- Take this room apart asks first only if there's furniture to lose. Undo brings a placing back.
- On a phone the traced count is above the room. Held upright, the count, the room and its tools
  stay on the screen while the furniture lists scroll under them. That holds down to a page of 320
  by 454, at the usual size of text, and leaves space for a whole row of the list. On a page up to
  640 high the room shrinks if it must, a row's remarks stop at three lines, and the selected
  piece's scroll. Up to 592 high, or on a squarer page, the innocence score comes before the lists.
- A link whose elephant hasn't been moved is written as it always was. An older page can't read any
  other link, and it puts a saved elephant back in the middle.

## Hiding a piece

- Hiding or showing a piece never moves or restacks any piece, and never changes the elephant's
  placing. Hiding a piece and then showing it gives exactly the room that there was before.
- A hidden piece is out of the picture. It isn't drawn or downloaded, a press goes through it, and
  the link and the finished screen's Pieces leave it out. That screen says how many hidden pieces
  the link leaves out.
- So the scores are those of the room without it. It traces nothing and covers nothing. It isn't
  judged for innocence, and it doesn't hold anything up, crowd anything or furnish a corner. Snap
  and suggestions don't see it.
- It's still in the room, with its place, turn, size, flip and layer. It's one of the 60, and it's
  furniture to lose when Take this room apart asks. Its row is dimmed, says Hidden in place of its
  score, and can be dragged to another layer.
- It can't be selected. N skips it, and a click on its row does nothing. The selected piece is let
  go of when it's hidden, even by Undo, Redo or another tab, and showing a piece never selects it.
  V does nothing to the elephant.
- Hiding and showing are each one step for Undo. In the middle of a drag, they end it where it is,
  and that one step takes back the drag too, as with any edit.
- The save remembers what's hidden. Earlier saves open with every piece shown, and an older page
  shows every piece of a newer save.

## What stands where

- The wall meets the floor 440 pixels down. A wall piece may hang 50 pixels over the floor, so it's
  sliding off the wall once its lowest point is past 490.
- Off the floor, a thing such as a teapot stands only on a seat, a shelf, a sill, or the top of a
  table, dresser, bookcase, pouffe or book pile. A bookcase's three shelves count too. The middle of
  the thing's foot has to be within 12 pixels of that surface, and above the bottom of the piece
  that has it. That piece may be turned by up to 19 degrees.
- It doesn't stand there if a third piece, stacked between the two, covers the spot. That's one
  point, 4 pixels under the surface where it's nearest the foot, so a neighbor on the same shelf
  doesn't count unless it's sunk that far. Which of the two is in front makes no difference.
- The wall is behind a rug, and a rug is behind whatever stands on the floor. There, a piece is
  nearer if it reaches more than 12 pixels lower. A thing that stands on furniture is as near as
  that furniture, so one on a shelf is as near as the wall. A pendant, and anything that floats,
  could be at any depth.
- A piece that's drawn over a nearer one is cutting through it if more than a tenth of either one's
  lines lie on the other's washes. Up to a tenth passes, as when a small rug crosses a lamp's pole.
  That's estimated from about 60 points of each. Of several nearer pieces, the backmost is named.

## What the brief left open

- "Nearly all" is nine stretches in ten. Innocence is a score to be proud of, and doesn't stop you
  from finishing.
- A line has no front or back, so a run goes on round a tip that's sharp enough for both its sides
  to keep to the mark's direction, as a palm leaf's may be. A repeated point doesn't break a run.
- A piece starts at 100 for innocence. It loses 40 for being out of place or cutting through a
  nearer piece, up to 50 for a tilt, up to 35 for an odd size, 25 each for being heaped, buried or
  mostly elephant, and 20 for being the fourth of its kind. The room gets the average, less 5 for
  each bare corner.
- The wallpaper's sprigs and the floor's edge are washes, not lines, so long as they have no outline
  and are never scored.
- Suggestions are unlimited.
- Undo keeps every step, until the page is left or another tab changes the room.
- One room is saved. After New room or Take this room apart the old one is only in Undo, and both
  dialogs say how long that lasts.
- If the saved room can't be read, the workshop says so until that's dismissed or the room is
  changed. Dismissing saves nothing, so the next visit says so again. A save from the first version
  is announced only while there's no readable newer one. If it's the newer one that can't be read,
  that's announced, and a readable first one stands in.
- An edit or Finish, in the middle of a drag, ends the drag where it is. Escape calls it off.
- A friend isn't asked for a part that has no traced stretch.
- A guess goes by the 35 pixels at any size, so one in the middle of a wide trunk can miss. One
  that's on the tail, or just outside a leg, can be cold when the trunk is asked for.
- Back on the finished screen doesn't return to the workshop, as Keep arranging does.
- Undo through New room may leave a piece of the old room selected. Letting go of a plain press
  after V selects the piece that's then under the pointer.
- A piece grows by = or the number pad's +, and not by Shift and =. The keys [ and ] do nothing with
  AltGr or Option.
- A link is scored when it's opened. If its room has less than nine tenths traced, there's no hunt:
  the page gives the count, and offers to take the room apart. Only a link that can't be read is
  said to have been cut short. A saved room is scored afresh too.
- Any run of spaces, quotation marks and `. , ; : ! ? ) ] >` at the very end of a link is ignored,
  plain or escaped, since messages often leave those there. It never mends a link that's cut short.
  A link has no checksum, though, and `-`, `_`, `+` and `/` are among its own characters. So if one
  of those takes the place of a lost last character, it may be read as the last piece's turn.
- A link isn't a secret. Someone who decodes it can see which elephant it holds, and where.

## Where things are

| In site/src | |
|-|-|
| rules/ | The rules, with no vars or views. Start with tracing.stet |
| drawings/ | The furniture and the elephants, as paths that are read when the page is built |
| state/ | The room that's being arranged, its history, and the commands that change it |
| views/ | The three screens, each view beside its styles and its page tests |

The page uses Stet's look, icons, dialogs, toasts, tabs, tooltips, shortcuts, undo and sortable
list, and that list's dragging for the shelf. It leaves out extra/zoomable, because the elephant has
to be seen whole, and a drag or a click on the picture already means a move or a guess. Pieces
inside the room are dragged by the page's own code, since a finger has to move them at once, without
the rest that sortable's dragging waits for. The warning about a save is the look's alert and not a
toast, since a toast that stayed would cover part of the shelf.
