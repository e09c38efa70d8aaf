// A finished room, for a newcomer to hunt in before they make their own.
import ./furniture { Kind }
import ./placement { Placement }
import ./room { Room }

const pieces: List<(Kind, Placement)> = [
  (:rug, Placement { x: 4900, y: 5700, size: 120 }),
  (:bunting, Placement { x: 7200, y: 450, size: 110 }),
  (:window, Placement { x: 3300, y: 2580 }),
  (:tied_curtain, Placement { x: 1970, y: 3050 }),
  (:painting, Placement { x: 7150, y: 1330, turn: -3, size: 85 }),
  (:clock, Placement { x: 700, y: 1100, size: 90 }),
  (:pendant, Placement { x: 3300, y: 640, size: 70 }),
  (:shelf, Placement { x: 4740, y: 1880 }),
  (:books, Placement { x: 4450, y: 1510, size: 80 }),
  (:vase, Placement { x: 5200, y: 1080, size: 70 }),
  (:bookcase, Placement { x: 8730, y: 3200 }),
  (:wicker_chair, Placement { x: 6510, y: 3990 }),
  (:floor_lamp, Placement { x: 720, y: 3300, size: 95 }),
  (:drawers, Placement { x: 4600, y: 4490 }),
  (:big_leaf, Placement { x: 4900, y: 2650, size: 108 }),
  (:tea_table, Placement { x: 5380, y: 4760 }),
  (:teapot, Placement { x: 5750, y: 3910, size: 90, is_flipped: true }),
  (:arc_lamp, Placement { x: 6110, y: 3520 }),
  (:books, Placement { x: 6480, y: 5210, size: 90, is_flipped: true }),
  (:swan_lamp, Placement { x: 2780, y: 3880 }),
  (:guitar, Placement { x: 7850, y: 4000, turn: 8, size: 85 }),
  (:palm, Placement { x: 8900, y: 5050, size: 90 }),
  (:armchair, Placement { x: 1050, y: 5150 }),
  (:cushion, Placement { x: 1050, y: 5100, turn: -12, size: 75 }),
  (:cat, Placement { x: 2900, y: 5500, is_flipped: true }),
  (:pouffe, Placement { x: 7500, y: 5850 }),
]

pub const parlor = Room.furnished(pieces)
