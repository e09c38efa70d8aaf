# Reviews

The bugs in both reviews below have been fixed, and the owner has answered their questions.
README.md has the rules as they now stand.

## 2027-01-09, at 863f026

One small bug, in innocence. I saw no wrong count, no panic and no work lost without warning, apart
from question 1.

I tried the built page in Chromium, with a mouse, fingers and keys:

- The green stretches of 45 rooms, with every elephant and many placings, against a model of my own
  that reads the drawn paths. None disagreed. About one stretch in seven was too near a limit for
  the model to say, so the exact limits weren't checked.
- 750 random presses, drags and keys, with keys in the middle of drags. The drawn pieces were always
  the saved ones, and Undo and Redo led back to the first room and the last.
- Two tabs, a frozen tab, a page brought back by Back, a save cut short, and replacing a room and
  getting it back. Damaged and overfull links, and the page served from a folder.
- Two fingers at once, double clicks, and 16 window sizes from 320 by 480 up.
- Rooms of 59 double-sized pieces, where a suggestion or the elephant's Snap took up to 3 seconds.

Places are in pixels. To open a link, put it after the page's address.

### Bug

**A teapot that floats in front of a curtain "looks right at home".**

- Input: from the back, a shelf at (200, 200) at 70%, a curtain at (200, 250) at 135%, and a teapot
  at (200, 155). Or open `#hunt=AAADFEYAB9AH0AC0CIcAB9AJxAC0G2QAB9AGDgC0`, and take it apart.
- Right answer: "It's standing on thin air", and 60%. The curtain covers the whole shelf and hangs
  between the two, so the picture is of a teapot in mid-air. SPEC.md asks how innocent the furniture
  looks, and README.md says that the page tells you when a piece floats.
- What it did: the teapot's row says "It looks right at home" and 100%. Only the shelf is doubted,
  for being almost out of sight.

### For the owner to decide

1. **Should the finished screen say that the link leaves out hidden pieces?** It says "The whole
   room is in this link", and a link is the only way to keep a second room. Take the example apart,
   hide the clock and the palm, finish and keep the link. Then start a new room, reload, and take
   the link apart. It has 24 pieces, and the other two are gone for good. The ticket asks for that
   link, but the sentence promises more.
2. **Should a press inside the trunk always find it?** A guess has to be within 35 pixels of the
   trunk's outline, however large the elephant is. With the trumpeting one at 125%, a press at
   (255, 250), in the middle of the trunk where it widens, is "Warm!" and counts as a miss. One
   anywhere inside the ear is right. The link is
   `#hunt=gQAMfREwC1QAtBODAAu_DHIA0g9NARK0EuQAtBByABKkCfIAuRB_AR8rCEEAsw9_ABwfD-UAtAt_AQ5OA8EAsxSHABV0BzMAtgV5ABsJEAwAtAx-ABgRFP4AtAltAQX8AB4AsgtyAAbNAAAAtAVyAAusE9cAtA`.
3. **How far may a wall piece hang over the floor?** A shelf at (200, 467) is wholly on the floor
   and touches no wall, yet it "looks right at home", at 100% (`#hunt=AAABFGQAB9ASPgC0`). So does a
   clock at (800, 456) at 70%, which is mostly on the floor.
4. **Should + always make a piece larger?** The number pad's does, but Shift and =, which is + on a
   US keyboard, does nothing. How to play lists only =, which works.
5. **Should letting go of the mouse select something after V?** Press on the example's cushion
   without moving, press V, and let go. The armchair behind it is now selected, so the next key
   changes the armchair.

## 2027-01-09, at 59be1a4

Three small bugs, two in innocence and one in a phone's layout. I saw no panic and no work lost
without warning. The bug and the questions above are still open.

I tried the built page in Chromium, mostly where the review above didn't go:

- Pieces that stand on the wrong part of another, or are drawn in front of a nearer one.
- Storage that's full or refused, and a second tab that only looks. A failed save was announced, and
  the room and Undo were kept.
- Back during "Replace your room?", keys while a row is dragged, a second mouse button during a
  drag, a hunt by the keys alone, Caps Lock, other layouts' keys, and high contrast.
- Links with a query, escapes or stray punctuation.
- Suggestions alone for five placed elephants, three of them aslant. Each reached nine tenths, and
  its finished figures and its link's drawing matched the workshop's.
- Snap after 40 nudges of the example's pieces and five of its elephant. Each came back to at least
  40 of 43.

I didn't check the count against a model, so tracing's exact limits are still untried on the page.
Places are in pixels, and pieces are listed from the back. Open a link, and take its room apart.

### Bugs

**1. A rug or a wall piece that cuts through a nearer piece "looks right at home".**

- Input: a floor lamp at (800, 450), and a rug at (700, 530): `#hunt=AAACBGQAH0ARlAC0FWQAG1gUtAC0`.
  The lamp stands in front of the rug, but the rug is drawn across its pole and cuts it in two. A
  new piece comes in at the front, so adding a rug late is enough.
- Right answer: "It's cutting through the floor lamp", and 60%. README.md takes 40 for "cutting
  through a nearer piece", and the page does say so of a rug that's drawn over an armchair.
- What it did: both rows say "It looks right at home" and 100%.
- It does the same for a painting at (120, 370) over a floor lamp at (120, 380)
  (`#hunt=AAACBGQABLAO2AC0EmQABLAOdAC0`), and for a wall mirror over the flowers of a vase that
  stands on a table (`#hunt=AAADDWQAH0AR-AC0GmQAH0AMTgC0EFAAIGwKKAC0`).

**2. A teapot can stand on the sun in the window.**

- Input: a window at (400, 200) at 135%, and a teapot at (370, 130):
  `#hunt=AAACCocAD6AH0AC0G2QADnQFFAC0`. The teapot hangs in the top pane, just over the sun and far
  above the sill. Unlike in the first review's bug, nothing is covered by another piece.
- Right answer: "It's standing on thin air", and 60%. README.md says that the page tells you when a
  piece floats.
- What it did: "It looks right at home" and 100%.
- It does the same for a teapot at (150, 395), stuck to the shut middle drawer of a dresser at
  (150, 400) (`#hunt=AAACDmQABdwPoAC0G2QABdwPbgC0`).

**3. On a short upright phone, the count and the room scroll away.**

- Input: a touch screen whose page is 375 by 553, as a small phone's is between the browser's bars.
  Take the example apart, open In the room, and scroll until the list is in view.
- Right answer: README.md says "Held upright, the count, the room and its tools stay on the screen
  while the furniture lists scroll under them". They do at 375 by 563, and at 360 by 560.
- What it did: the count and the top half of the room are off the screen, so pressing an eye shows
  neither the new count nor a piece such as the clock going. It's the same at 375 by 562, and at 320
  by 454 nearly all of the room is gone.

### For the owner to decide

1. **Should a press on the elephant's tail be "Cold"?** In the example, when asked for the trunk,
   press the tail at (740, 360). It says "Cold. Try somewhere else", as it does 2 pixels outside the
   front leg, at (386, 480). Just inside, at (390, 480), it says "That's elephant, but not its
   trunk". So a friend who has spotted one of its real lines can be told that there's nothing there.
2. **Should Back on the finished screen return to the workshop?** It looks like a page of its own,
   but Back skips the workshop. In a room that was begun on that visit, it leaves the site. The room
   is saved, but Undo lasts only until the page is left, and it may hold a replaced room.
3. **Should Undo select a piece that the player never chose?** Take the example apart, start a new
   room, add a cat, and press Undo twice. The example is back with its rug selected, so Backspace
   removes the rug.
4. **Should a link survive a full stop after it?** With `.`, `)` or `%20` on its end, as a message
   might leave it, the example's link says that it "may have been cut short", though it's all there.
5. **Should [ and ] work where they need AltGr or Option, as on a German keyboard?** They did
   nothing when I sent them with Ctrl and Alt, or with Alt. I simulated those keys, and a real
   keyboard may differ. The toolbar's buttons do the same jobs.
