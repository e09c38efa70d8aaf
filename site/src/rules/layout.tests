// What belongs where, what stands on what, and what cuts through what, as the player is told it.
import random { Rng }
import ../helpers { at, doubts, dresser }
import ./furniture { Kind }
import ./geometry { Edge, length_of, marks_along, rounded }
import ./innocence { Doubt }
import ./placement { Placement }
import ./room { Room }

fn doubts_about(kind: Kind, pieces: [(Kind, Placement)]) -> List<Doubt> {
  layer = pieces.find_where(piece => piece.0 == kind) else panic("the room has no such piece")
  doubts(pieces)[layer]
}

test "each kind has a place where it belongs" {
  expect doubts([(:drawers, at(8600, 3455))]) == [[]]
  expect doubts([(:drawers, at(8600, 3450))]) == [[:misplaced(:floor)]]
  expect doubts([(:clock, at(8600, 4500))]) == [[:misplaced(:wall)]]
  expect doubts([(:pendant, at(8600, 1200))]) == [[:misplaced(:ceiling)]]
  expect doubts([(:rug, at(8600, 4500))]) == [[:misplaced(:underfoot)]]
}

test "a wall piece may hang 50 pixels over the floor" {
  // The clock is 92 pixels high.
  expect doubts([(:clock, at(8600, 4440))]) == [[]]
  expect doubts([(:clock, at(8600, 4441))]) == [[:misplaced(:wall)]]
}

test "a small thing needs something level under it" {
  // The pile is 43 pixels high.
  expect doubts([dresser, (:books, at(8600, 2895))]) == [[], []]
  expect doubts([dresser, (:books, at(8600, 2700))]) == [[], [:misplaced(:surface)]]
  expect doubts([dresser, (:books, at(7500, 2895))]) == [[], [:misplaced(:surface)]]
  expect doubts([(:curtain, at(8600, 2000)), (:books, at(8600, 300))])
    == [[], [:misplaced(:surface)]]
}

test "two piles of books don't hold each other up" {
  expect doubts([(:books, at(8600, 900)), (:books, at(8900, 900))])
    .all(it => it.has(:misplaced(:surface)))
}

// Every seat, shelf, sill and top, read off the drawings by hand. Each has its left end, its right
// end and its height, in pixels from the middle of the piece.
const surfaces: List<(Kind, Int, Int, Int)> = [
  (:sofa, -130, 130, 8),
  (:armchair, -50, 50, 25),
  (:wicker_chair, -56, 56, 39),
  (:rocking_chair, -40, 52, 4),
  (:pouffe, -40, 40, -30),
  (:tea_table, -76, 76, -58),
  (:side_table, -56, 56, -60),
  (:drawers, -78, 78, -94),
  (:bookcase, -76, 76, -154),
  (:bookcase, -60, 60, -74),
  (:bookcase, -60, 60, -6),
  (:bookcase, -60, 60, 62),
  (:shelf, -82, 82, -20),
  (:window, -84, 84, 88),
  (:books, -37, 27, -21),
]

fn surfaces_of(kind: Kind, placement: Placement) -> List<Edge> {
  surfaces.filter(surface => surface.0 == kind).map(((_, left, right, y)) => {
    ends = placement.apply([Point { x: left, y }.times(10), Point { x: right, y }.times(10)])
    Edge { from: ends[0], to: ends[1] }
  })
}

// A teapot whose foot is at this point.
fn teapot_on(foot: Point) -> (Kind, Placement) {
  (:teapot, Placement { x: foot.x - 23, y: foot.y - 265 })
}

fn is_on_thin_air(pieces: [(Kind, Placement)]) -> Bool {
  doubts_about(:teapot, pieces).has(:misplaced(:surface))
}

// It's high enough that nothing on it touches the floor.
fn aloft(turn: Int, edit rng: Rng) -> Placement {
  Placement { x: 4800, y: 2400, turn, size: rng.between(60, 120), is_flipped: rng.chance(0.5) }
}

test "off the floor, a thing stands on every seat, shelf, sill and top" {
  kind = each(Kind.all)
  var rng = random.new(Int(kind))
  for turn in [0, 0, 0, -2, 2] {
    placement = aloft(turn, edit rng)
    for surface in surfaces_of(kind, placement) {
      foot = surface.point_at(rng.below(101), 100).minus(Point { x: 0, y: rng.between(0, 100) })
      expect not is_on_thin_air([(kind, placement), teapot_on(foot)])
    }
  }
}

test "off the floor, a thing stands on no other part of any piece, or on one that's tipped over" {
  kind = each(Kind.all.filter(it => it != :teapot))
  var rng = random.new(Int(kind))
  for turn in [0, 10, -30, 90, 180] {
    placement = aloft(turn, edit rng)
    level = if turn.abs() < 20 { surfaces_of(kind, placement) } else { [] }

    // The foot goes on each of the piece's lines, which is where a mistake would be.
    for foot in sampling.ink_of(Piece { id: 1, kind, placement }) {
      is_near_surface = level.any(surface => surface.nearest_to(foot).is_within(130, foot))
      if is_near_surface or foot.y < 265 or foot.y >= floor_line { continue }
      expect is_on_thin_air([(kind, placement), teapot_on(foot)])
    }
  }
}

test "a thing may stand in front of another on the same shelf" {
  // The shelf's top is at 2200, and the pile is sunk 3 pixels into it.
  shelf = (Kind.shelf, Placement { x: 4800, y: 2400 })
  books = (Kind.books, Placement { x: 4800, y: 2015 })
  expect not is_on_thin_air([shelf, books, teapot_on(Point { x: 4900, y: 2200 })])
}

test "a foot may be 12 pixels from a surface, which may be turned 19 degrees" {
  (gap, turn, stands) = each((120, 0, true), (121, 0, false), (0, 19, true), (0, -20, false))
  placement = Placement { x: 4800, y: 2400, turn }
  foot = surfaces_of(:shelf, placement)[0].point_at(1, 2).minus(Point { x: 0, y: gap })
  expect is_on_thin_air([(:shelf, placement), teapot_on(foot)]) != stands
}

test "a surface bears nothing through a piece that's stacked between the two" {
  (kind, left, right, y) = each(surfaces)
  spot = Point { x: 4800 + (left + right) * 5, y: 2400 + y * 10 }
  bearer = (kind, Placement { x: 4800, y: 2400 })
  teapot = teapot_on(spot)
  cover_kind = each(Kind.curtain, Kind.clock)
  cover = (cover_kind, Placement { x: spot.x, y: spot.y })
  beside = (cover_kind, Placement { x: spot.x + 600, y: spot.y })

  expect is_on_thin_air([bearer, cover, teapot]) and is_on_thin_air([teapot, cover, bearer])
  expect not is_on_thin_air([cover, bearer, teapot]) and not is_on_thin_air([bearer, teapot, cover])
  expect not is_on_thin_air([bearer, beside, teapot])

  // A suggestion asks about the teapot before it's in the room.
  for behind in [[bearer, cover], [cover, bearer], [bearer, beside]] {
    expect Layout(Room.furnished(behind).pieces).would_be_at_home(piece_of(teapot))
      != is_on_thin_air(behind + [teapot])
  }

  var room = Room.furnished([bearer, cover, teapot])
  room.set_hidden(2, true)
  expect not innocence.judge(room)[1].doubts.has(:misplaced(:surface))
}

fn piece_of(placed: (Kind, Placement)) -> Piece {
  Piece { id: 1, kind: placed.0, placement: placed.1 }
}

// The percentage of one piece's lines that the other's washes lie over, tried every 3 pixels.
fn overlap(lined: Piece, washed: Piece) -> Int {
  (lines, washes) = (lined.shapes(), washed.shapes())

  var total = 0, covered = 0
  for layer, shape in lines {
    for mark in marks_along(shape.points, rounded(length_of(shape.points) / 30.0)) {
      if lines[layer + 1..].any(own => own.covers(mark.at)) { continue }
      total += 1
      if washes.any(wash => wash.covers(mark.at)) { covered += 1 }
    }
  }

  covered * 100 / total
}

// A piece that's upright, with the middle of its base at this place.
fn standing(kind: Kind, x: Int, y: Int, size: Int = 100) -> (Kind, Placement) {
  bottom = kind.frame().bottom
  base =
    Bounds.around(kind.drawing().flat_map(shape => shape.points).filter(it => it.y > bottom - 10))
  (kind, Placement { x: x - base.middle().x * size / 100, y: y - bottom * size / 100, size })
}

fn cuts(pieces: [(Kind, Placement)]) -> List<Doubt> {
  doubts(pieces).flat_map(own => own.filter(doubt => doubt is :cutting_through(_)))
}

test "a piece can't be in front of one that stands nearer" {
  nearer = (Kind.drawers, at(8000, 4500))
  clock = (Kind.clock, at(8600, 3200))
  expect doubts([clock, dresser]) == [[], []]
  expect doubts([dresser, clock]) == [[], [:cutting_through(:drawers)]]
  expect doubts([dresser, nearer]) == [[], []]
  expect doubts([nearer, dresser]) == [[], [:cutting_through(:drawers)]]
  expect doubts([(:drawers, at(1000, 4500)), dresser]) == [[], []]
  expect doubts([(:sofa, at(7000, 5000)), (:rug, at(7000, 5800))])[1] == [:cutting_through(:sofa)]
}

test "a cushion on a seat isn't cutting through it" {
  expect doubts([(:armchair, at(1000, 5150)), (:cushion, at(1000, 5050))]) == [[], []]
}

test "a piece that covers a fifth of any nearer one cuts through it, and none does from behind" {
  kind = each(Kind.all.filter(it => it.home is :floor | :surface))
  is_on_table = kind.home == :surface and each(false, true)
  side_table = standing(:side_table, 4800, 6300)
  farther_kinds = Kind.all.filter(it => it.home is :wall | :underfoot | :floor)

  var rng = random.new(Int(kind)), cuts_seen = 0
  for _ in 0..60 {
    nearer = standing(kind, 4800, if is_on_table { 5107 } else { 5400 }, rng.between(50, 150))
    farther_kind = farther_kinds[rng.below(farther_kinds.size)]
    farther = standing(farther_kind, rng.between(3900, 5700), rng.between(4400, 5250))

    // Of two pieces that are cut, the one at the back is named, so the table comes second.
    in_front = if is_on_table { [nearer, side_table][..] } else { [nearer][..] }
    expect cuts([farther] + in_front).is_empty()

    found = cuts(in_front + [farther])
    covered = overlap(piece_of(nearer), piece_of(farther))
    if covered >= 20 {
      expect found == [:cutting_through(kind)]
      cuts_seen += 1
    } else if covered < 3 and overlap(piece_of(farther), piece_of(nearer)) < 3 {
      expect not found.has(:cutting_through(kind))
    }
  }

  expect cuts_seen >= 3
}

test "a thing is as near as the furniture that it stands on, however it's piled up" {
  // The table's top is at 4207, and the pile's is at 3777. A lamp's shade overlaps the vase.
  side_table = standing(:side_table, 4800, 5400)
  pile = [side_table, standing(:books, 4800, 4207), standing(:vase, 4800, 3777)]
  farther = standing(:floor_lamp, 5250, 5200)
  nearer = standing(:floor_lamp, 5250, 5600)
  expect cuts([farther] + pile).is_empty() and cuts(pile + [nearer]).is_empty()
  expect cuts(pile[..2] + [farther, pile[2]]).is_empty()
  expect cuts(pile + [farther]).has(:cutting_through(:vase))
  expect doubts_about(:vase, pile[..2] + [nearer, pile[2]]).has(:cutting_through(:floor_lamp))
}

test "a thing on a shelf is as near as the wall" {
  shelf = (Kind.shelf, Placement { x: 4800, y: 2400 })
  teapot = teapot_on(Point { x: 4800, y: 2200 })
  expect cuts([shelf, teapot, (:clock, Placement { x: 4800, y: 1600 })]).is_empty()
  expect doubts_about(:teapot, [standing(:floor_lamp, 4800, 4500), shelf, teapot])
    .has(:cutting_through(:floor_lamp))
}

test "a vase stays on its table, though a window's sill is drawn across its foot" {
  on_table = [standing(:vase, 4800, 4207), standing(:side_table, 4800, 5400)]
  expect cuts(on_table + [standing(:window, 5500, 4307)]) == [:cutting_through(:vase)]
}

test "a little overlap passes" {
  // A rug that's half as deep covers half as much of the pole.
  (size, expected) = each((50, 0), (100, 1))
  rug = (Kind.rug, Placement { x: 8000, y: 5300, size })
  expect cuts([(:floor_lamp, Placement { x: 8000, y: 4500 }), rug]).size == expected
}

test "furniture may overlap, but three deep is a heap" {
  chair = (Kind.armchair, at(8200, 4400))
  expect doubts([dresser, chair]).all(it => not it.has(:heaped))
  expect doubts([(:rug, at(8000, 5000)), dresser, chair]).all(it => not it.has(:heaped))
  expect doubts([dresser, chair, (:cushion, at(8300, 4300))])[2] == [:heaped]
}
