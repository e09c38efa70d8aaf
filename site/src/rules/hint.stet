// Finds one more piece that would trace some of what's left. It lays many pieces against the
// outline at random, settles the most promising, and lets the real rule choose among those.
import random { Rng }
import ./elephant
import ./fitting
import ./furniture { Kind }
import ./geometry { Mark, Point, rounded }
import ./innocence
import ./layout { Layout }
import ./placement { Placement }
import ./room { Piece, Room }
import ./sampling

const tries = 1500
const finalists = 6

// A line that's within this many degrees of the outline is worth trying.
const loose_angle = 12

// What it costs a candidate to be out of place, against 1 for each mark that it follows.
const misplaced_cost = 7.0

// How many points of a piece's innocence one more stretch is worth.
const stretch_worth = 15

// The room with a piece added, and that piece's id.
pub data Hint { room: Room, id: Int }

// Without the piece that it names, the hint is the same furniture over the same elephant.
spec fn only_adds_a_piece(room: Room, hint: Hint) -> Bool {
  layer = hint.room.layer_of(hint.id) else return false
  hint.room.pose == room.pose and hint.room.pieces.without(layer) == room.pieces
}

pub fn find(room: Room, seed: Int) -> Hint? {
  claim if result is some(hint) { elephant.score(hint.room) > elephant.score(room) }
  claim if result is some(hint) { only_adds_a_piece(room, hint) }

  wanted = fitting.open_marks(room)
  if wanted.is_empty() { return none }

  var hints = List<Hint>()
  for candidate in shortlist(room, wanted, seed) {
    invariant every hint in hints { only_adds_a_piece(room, hint) }

    hints.append(at_several_depths(room, fitting.settle(candidate, wanted)))
  }

  before = elephant.score(room)
  hints.retain(hint => elephant.score(hint.room) > before)
  hints.max_by(hint => worth(hint))
}

fn shortlist(room: Room, wanted: [Mark], seed: Int) -> List<Piece> {
  layout = Layout(room.shown())

  var rng = random.new(seed), rated = List<(F64, Piece)>()
  for _ in 0..tries {
    piece = lay_against(wanted[rng.below(wanted.size)], edit rng) else continue
    is_at_home = layout.would_be_at_home(piece)
    rated.push(
      (fitting.merit(piece, wanted) - (if is_at_home { 0.0 } else { misplaced_cost }), piece)
    )
  }

  rated.sort_with((a, b) => a.0 > b.0)
  rated[..min(finalists, rated.size)].map(((_, piece)) => piece)
}

// Takes some spot on some piece's ink, and puts it on the mark. That's none if the piece would have
// to lean too far for its line to run the right way.
fn lay_against(mark: Mark, edit rng: Rng) -> Piece? {
  kind = Kind.all[rng.below(Kind.all.size)]
  ink = try rng.choice(sampling.samples_of(kind))
  is_flipped = rng.chance(0.5)
  heading = if is_flipped { Point { ..ink.heading, x: -ink.heading.x } } else { ink.heading }

  // A line has no front or back, so a quarter turn is the most that it can need.
  needed = (rounded(heading.degrees_to(mark.heading)) + 90).floor_mod(180) - 90
  if needed.abs() > kind.lean + loose_angle { return none }

  turn = if needed.abs() <= loose_angle { 0 } else { needed.clamp(-kind.lean, kind.lean) }
  at_origin = Placement { x: 0, y: 0, turn, size: rng.between(75, 130), is_flipped }
  Piece { id: 0, kind, placement: at_origin.moved_to(mark.at.minus(at_origin.apply([ink.at])[0])) }
}

// In front a piece may cover what others trace, and at the back it may be covered itself.
fn at_several_depths(room: Room, piece: Piece) -> List<Hint> {
  claim every hint in result { only_adds_a_piece(room, hint) }

  [3, 2, 1, 0].filter_map(thirds => at_layer(room, piece, layer_at(room, thirds)))
}

// The layer that has this many thirds of the shown pieces behind it.
fn layer_at(room: Room, thirds: Int) -> Size {
  shown = room.shown()
  next = shown.get(shown.size * thirds / 3) else return room.pieces.size
  room.layer_of(next.id) else panic("a shown piece isn't in the room")
}

fn at_layer(room: Room, piece: Piece, layer: Int) -> Hint? {
  claim if result is some(hint) { only_adds_a_piece(room, hint) }

  var furnished = copy room
  id = try furnished.add(piece.kind, piece.placement)
  furnished.restack(id, layer)
  Hint { room: furnished, id }
}

fn worth(hint: Hint) -> Int {
  elephant.score(hint.room) * stretch_worth
    + innocence.judge(hint.room).sum(verdict => verdict.innocence())
}
