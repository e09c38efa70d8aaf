# Reviews

## 2027-01-09, at 863f026

One small bug, in innocence. I saw no wrong count, no panic and no work lost without warning, apart
from question 1.

I tried the built page in Chromium, with a mouse, fingers and keys:

- The green stretches of 45 rooms, with every elephant and many placings, against a model of my own
  that reads the drawn paths. None disagreed. About one stretch in seven was too near a limit for
  the model to say, so the exact limits weren't checked.
- 750 random presses, drags and keys, with keys in the middle of drags. The drawn pieces were always
  the saved ones, and Undo and Redo led back to the first room and the last.
- Two tabs, a frozen tab, a page brought back by Back, a save cut short, and replacing a room and
  getting it back. Damaged and overfull links, and the page served from a folder.
- Two fingers at once, double clicks, and 16 window sizes from 320 by 480 up.
- Rooms of 59 double-sized pieces, where a suggestion or the elephant's Snap took up to 3 seconds.

Places are in pixels. To open a link, put it after the page's address.

### Bug

**A teapot that floats in front of a curtain "looks right at home".**

- Input: from the back, a shelf at (200, 200) at 70%, a curtain at (200, 250) at 135%, and a teapot
  at (200, 155). Or open `#hunt=AAADFEYAB9AH0AC0CIcAB9AJxAC0G2QAB9AGDgC0`, and take it apart.
- Right answer: "It's standing on thin air", and 60%. The curtain covers the whole shelf and hangs
  between the two, so the picture is of a teapot in mid-air. SPEC.md asks how innocent the furniture
  looks, and README.md says that the page tells you when a piece floats.
- What it did: the teapot's row says "It looks right at home" and 100%. Only the shelf is doubted,
  for being almost out of sight.

### For the owner to decide

1. **Should the finished screen say that the link leaves out hidden pieces?** It says "The whole
   room is in this link", and a link is the only way to keep a second room. Take the example apart,
   hide the clock and the palm, finish and keep the link. Then start a new room, reload, and take
   the link apart. It has 24 pieces, and the other two are gone for good. The ticket asks for that
   link, but the sentence promises more.
2. **Should a press inside the trunk always find it?** A guess has to be within 35 pixels of the
   trunk's outline, however large the elephant is. With the trumpeting one at 125%, a press at
   (255, 250), in the middle of the trunk where it widens, is "Warm!" and counts as a miss. One
   anywhere inside the ear is right. The link is
   `#hunt=gQAMfREwC1QAtBODAAu_DHIA0g9NARK0EuQAtBByABKkCfIAuRB_AR8rCEEAsw9_ABwfD-UAtAt_AQ5OA8EAsxSHABV0BzMAtgV5ABsJEAwAtAx-ABgRFP4AtAltAQX8AB4AsgtyAAbNAAAAtAVyAAusE9cAtA`.
3. **How far may a wall piece hang over the floor?** A shelf at (200, 467) is wholly on the floor
   and touches no wall, yet it "looks right at home", at 100% (`#hunt=AAABFGQAB9ASPgC0`). So does a
   clock at (800, 456) at 70%, which is mostly on the floor.
4. **Should + always make a piece larger?** The number pad's does, but Shift and =, which is + on a
   US keyboard, does nothing. How to play lists only =, which works.
5. **Should letting go of the mouse select something after V?** Press on the example's cushion
   without moving, press V, and let go. The armchair behind it is now selected, so the next key
   changes the armchair.
