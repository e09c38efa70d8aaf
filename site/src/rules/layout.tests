// What stands on what, as the player is told it.
import random { Rng }
import ./geometry { Edge }
import ./innocence { Doubt }
import ./placement { Placement }

fn doubts_about(kind: Kind, pieces: [(Kind, Placement)]) -> List<Doubt> {
  verdict = innocence.judge(Room.furnished(pieces)).first_where(it => it.piece.kind == kind)
  verdict?.doubts else panic("the room has no such piece")
}

// Every seat, shelf, sill and top, read off the drawings by hand. Each has its left end, its right
// end and its height, in pixels from the middle of the piece.
const surfaces: List<(Kind, Int, Int, Int)> = [
  (:sofa, -130, 130, 8),
  (:armchair, -50, 50, 25),
  (:wicker_chair, -56, 56, 39),
  (:rocking_chair, -40, 52, 4),
  (:pouffe, -40, 40, -30),
  (:tea_table, -76, 76, -58),
  (:side_table, -56, 56, -60),
  (:drawers, -78, 78, -94),
  (:bookcase, -76, 76, -154),
  (:bookcase, -60, 60, -74),
  (:bookcase, -60, 60, -6),
  (:bookcase, -60, 60, 62),
  (:shelf, -82, 82, -20),
  (:window, -84, 84, 88),
  (:books, -37, 27, -21),
]

fn surfaces_of(kind: Kind, placement: Placement) -> List<Edge> {
  surfaces.filter(surface => surface.0 == kind).map(((_, left, right, y)) => {
    ends = placement.apply([Point { x: left, y }.times(10), Point { x: right, y }.times(10)])
    Edge { from: ends[0], to: ends[1] }
  })
}

// A teapot whose foot is at this point.
fn teapot_on(foot: Point) -> (Kind, Placement) {
  (:teapot, Placement { x: foot.x - 23, y: foot.y - 265 })
}

fn is_on_thin_air(pieces: [(Kind, Placement)]) -> Bool {
  doubts_about(:teapot, pieces).has(:misplaced(:surface))
}

// It's high enough that nothing on it touches the floor.
fn aloft(turn: Int, edit rng: Rng) -> Placement {
  Placement { x: 4800, y: 2400, turn, size: rng.between(60, 120), is_flipped: rng.chance(0.5) }
}

test "off the floor, a thing stands on every seat, shelf, sill and top" {
  kind = each(Kind.all)
  var rng = random.new(Int(kind))
  for turn in [0, 0, 0, -2, 2] {
    placement = aloft(turn, edit rng)
    for surface in surfaces_of(kind, placement) {
      foot = surface.point_at(rng.below(101), 100).minus(Point { x: 0, y: rng.between(0, 100) })
      expect not is_on_thin_air([(kind, placement), teapot_on(foot)])
    }
  }
}

test "off the floor, a thing stands on no other part of any piece, or on one that's tipped over" {
  kind = each(Kind.all.filter(it => it != :teapot))
  var rng = random.new(Int(kind))
  for turn in [0, 10, -30, 90, 180] {
    placement = aloft(turn, edit rng)
    level = if turn.abs() < 20 { surfaces_of(kind, placement) } else { [] }

    // The foot goes on each of the piece's lines, which is where a mistake would be.
    for foot in exposure.ink_of(Piece { id: 1, kind, placement }) {
      is_near_surface = level.any(surface => surface.nearest_to(foot).is_within(130, foot))
      if is_near_surface or foot.y < 265 or foot.y >= floor_line { continue }
      expect is_on_thin_air([(kind, placement), teapot_on(foot)])
    }
  }
}

test "a thing may stand in front of another on the same shelf" {
  // The shelf's top is at 2200, and the pile is sunk 3 pixels into it.
  shelf = (Kind.shelf, Placement { x: 4800, y: 2400 })
  books = (Kind.books, Placement { x: 4800, y: 2015 })
  expect not is_on_thin_air([shelf, books, teapot_on(Point { x: 4900, y: 2200 })])
}

test "a foot may be 12 pixels from a surface, which may be turned 19 degrees" {
  (gap, turn, stands) = each((120, 0, true), (121, 0, false), (0, 19, true), (0, -20, false))
  placement = Placement { x: 4800, y: 2400, turn }
  foot = surfaces_of(:shelf, placement)[0].point_at(1, 2).minus(Point { x: 0, y: gap })
  expect is_on_thin_air([(:shelf, placement), teapot_on(foot)]) != stands
}

test "a surface bears nothing through a piece that's stacked between the two" {
  (kind, left, right, y) = each(surfaces)
  spot = Point { x: 4800 + (left + right) * 5, y: 2400 + y * 10 }
  bearer = (kind, Placement { x: 4800, y: 2400 })
  teapot = teapot_on(spot)
  cover_kind = each(Kind.curtain, Kind.clock)
  cover = (cover_kind, Placement { x: spot.x, y: spot.y })
  beside = (cover_kind, Placement { x: spot.x + 600, y: spot.y })

  expect is_on_thin_air([bearer, cover, teapot]) and is_on_thin_air([teapot, cover, bearer])
  expect not is_on_thin_air([cover, bearer, teapot]) and not is_on_thin_air([bearer, teapot, cover])
  expect not is_on_thin_air([bearer, beside, teapot])

  var room = Room.furnished([bearer, cover, teapot])
  room.set_hidden(2, true)
  expect not innocence.judge(room)[1].doubts.has(:misplaced(:surface))
}
