// Snap, which eases a piece onto the nearby outline, or the elephant onto the furniture. A search
// proposes a place by a soft measure of fit, and the real rule then decides whether to take it.
import ./direction
import ./elephant
import ./geometry { Mark }
import ./innocence
import ./placement { Placement }
import ./pose { Pose }
import ./room { Piece, Room }
import ./shape { Shape, bounds_of, is_visible }

// An edge is drawn to a mark from this far away.
const pull = 200

// Snap goes no further than this, so that the piece stays where the player meant it.
const farthest_move = 300
const farthest_turn = 12
const farthest_resize = 15

// How much fit one point of innocence is worth. A mark that's followed exactly gives 1.
const innocence_weight = 0.25

spec fn is_eased(piece: Piece, eased: Piece) -> Bool {
  eased == Piece { ..piece, placement: eased.placement }
    and is_close(piece.placement, eased.placement)
}

// Facing the same way, and within 30 pixels, 12 degrees and 15 points of size.
spec fn is_close(from: Placement, to: Placement) -> Bool {
  (across, down, turn) = (to.x - from.x, to.y - from.y, (to.turn - from.turn).abs())
  to.is_flipped == from.is_flipped
    and across * across + down * down <= 300 * 300
    and min(turn, 360 - turn) <= 12
    and (to.size - from.size).abs() <= 15
}

// The room with that piece snapped, or none if it can't do better where it is.
pub fn snap(room: Room, id: Int) -> Room? {
  claim if result is some(snapped) { elephant.score(snapped) >= elephant.score(room) }

  // It moves that piece a little, and changes nothing else.
  claim if result is some(snapped) {
    snapped.pose == room.pose
      and snapped.pieces.size == room.pieces.size
      and snapped.pieces != room.pieces
      and every layer, piece in room.pieces {
        if piece.id == id {
          is_eased(piece, snapped.pieces[layer])
        } else {
          snapped.pieces[layer] == piece
        }
      }
  }

  layer = try room.layer_of(id)
  piece = room.pieces[layer]
  var others = copy room
  others.remove(id)
  in_front = room.pieces[layer + 1..]
    .filter(nearer => not nearer.is_hidden)
    .flat_map(nearer => nearer.shapes())
  wanted = open_marks(others).filter(mark => not in_front.any(shape => shape.covers(mark.at)))

  if piece.shapes().all(shape => not wanted.any(mark => shape.passes_within(pull, mark.at))) {
    return none
  }

  var snapped = copy room
  snapped.place(id, settle(piece, wanted).placement)
  if snapped == room or elephant.score(snapped) < elephant.score(room) { return none }
  snapped
}

// The room with its elephant snapped, or none if that can't do better where it is.
pub fn snap_elephant(room: Room) -> Room? {
  claim if result is some(snapped) { elephant.score(snapped) >= elephant.score(room) }

  // It moves that elephant a little, and changes nothing else.
  claim if result is some(snapped) {
    snapped.pieces == room.pieces
      and snapped.pose != room.pose
      and snapped.pose.stance == room.pose.stance
      and is_close(room.pose.placement(), snapped.pose.placement())
  }

  picture = room.picture()
  best = climb(room.pose.placement(), placement => match eased(room.pose, placement) {
    some(pose) => fit_of(pose, picture)
    none => -1.0
  })

  var snapped = copy room
  snapped.place_elephant(try eased(room.pose, best))
  if snapped == room or elephant.score(snapped) < elephant.score(room) { return none }
  snapped
}

// A shift in from the margin counts toward how far Snap goes.
fn eased(start: Pose, wanted: Placement) -> Pose? {
  pose = try start.placed(wanted)
  if is_near(pose.placement(), start.placement()) { pose } else { none }
}

fn fit_of(pose: Pose, picture: [Shape]) -> F64 {
  elephant.in_pose(pose).stretches
    .sum(stretch => stretch.marks.sum(mark => closeness(mark, picture)))
}

// The marks of the stretches that aren't traced yet.
pub fn open_marks(room: Room) -> List<Mark> {
  picture = room.picture()
  elephant.in_pose(room.pose).stretches
    .filter(stretch => not stretch.is_traced(picture))
    .flat_map(stretch => stretch.marks)
}

pub fn settle(start: Piece, wanted: [Mark]) -> Piece {
  claim is_eased(start, result)

  best = climb(start.placement, placement => merit(Piece { ..start, placement }, wanted))
  Piece { ..start, placement: best }
}

// Climbs to the best fit nearby, in smaller and smaller steps.
fn climb(start: Placement, merit_of: fn(Placement) -> F64) -> Placement {
  claim is_close(start, result)

  var best = start, best_merit = merit_of(start)
  for stride in [8, 4, 2, 1] {
    loop {
      from = best
      for tried in neighbors(from, stride) {
        if not is_near(tried, start) { continue }
        tried_merit = merit_of(tried)
        if tried_merit > best_merit + 0.01 { (best, best_merit) = (tried, tried_merit) }
      }

      if best == from { break }
    }
  }

  best
}

fn neighbors(from: Placement, stride: Int) -> List<Placement> {
  [-stride, stride].flat_map(step => [
    from.moved_by(step * 10, 0),
    from.moved_by(0, step * 10),
    from.turned_by(step),
    from.sized(from.size + step),
  ])
}

fn is_near(placement: Placement, start: Placement) -> Bool {
  placement.middle().is_within(farthest_move, start.middle())
    and placement.turned_by(-start.turn).turn.abs() <= farthest_turn
    and (placement.size - start.size).abs() <= farthest_resize
}

// How well a piece follows the marks, less what it would lose by leaning or by an odd size.
pub fn merit(piece: Piece, wanted: [Mark]) -> F64 {
  shapes = piece.shapes()
  bounds = bounds_of(shapes)
  fit = wanted.sum(mark => if bounds.has(mark.at, margin: pull) {
    closeness(mark, shapes)
  } else {
    0.0
  })

  fit
    - innocence_weight * F64(innocence.doubts_about_turn_and_size(piece).sum(doubt => doubt.cost()))
}

// It's 1 if an edge runs right through the mark, and falls away to 0 at the limit of the pull.
fn closeness(mark: Mark, shapes: [Shape]) -> F64 {
  var gap = F64(pull)
  for layer, shape in shapes {
    if not shape.bounds.has(mark.at, margin: pull) { continue }
    for index in 0..shape.edge_count() {
      edge = shape.edge(index)
      if not direction.is_parallel(mark, edge) { continue }
      nearest = edge.nearest_to(mark.at)
      distance = nearest.minus(mark.at).length()
      if distance >= gap or not direction.runs_along(shape, index, mark) { continue }
      if is_visible(shapes, layer, nearest) { gap = distance }
    }
  }

  (1.0 - gap / F64(pull)).powi(2)
}
