// What a press in the room takes hold of, and what dragging it does.
import ./geometry { Point, room_height, room_width, rounded }
import ./placement { Placement }
import ./room { Piece, Room }

pub type Grip = body | turn_handle | size_handle

// The gap between a piece and the box that shows it's selected.
const padding = 90

// The turn handle stands this far above that box.
const stalk = 260

// Handles stay this far inside the room, so that they can be seen.
const handle_inset = 150

// A dragged turn that ends within this many degrees of upright is taken to mean upright.
const upright_pull = 2

// The corners of the box round a piece, clockwise from its top left, and closed.
pub fn box_around(piece: Piece) -> List<Point> {
  (x, y) = half_extent(piece)
  corners = [(-x, -y), (x, -y), (x, y), (-x, y), (-x, -y)]
  unscaled(piece).apply(corners.map(((across, down)) => Point { x: across, y: down }))
}

pub fn turn_handle(piece: Piece) -> Point {
  (_, y) = half_extent(piece)
  handle_at(piece, Point { x: 0, y: -y - stalk })
}

pub fn size_handle(piece: Piece) -> Point {
  (x, y) = half_extent(piece)
  handle_at(piece, Point { x, y })
}

fn half_extent(piece: Piece) -> (Int, Int) {
  (frame, size) = (piece.kind.frame(), piece.placement.size)
  (frame.width() * size / 200 + padding, frame.height() * size / 200 + padding)
}

fn unscaled(piece: Piece) -> Placement {
  Placement { ..piece.placement, size: 100, is_flipped: false }
}

fn handle_at(piece: Piece, offset: Point) -> Point {
  place = unscaled(piece).apply([offset])[0]
  Point {
    x: place.x.clamp(handle_inset, room_width - handle_inset),
    y: place.y.clamp(handle_inset, room_height - handle_inset),
  }
}

// The nearest piece that has a wash under the point, or a line within `slack` of it.
pub fn piece_at(room: Room, point: Point, slack: Int) -> Piece? {
  room.pieces.last_where(piece => is_on(piece, point, slack))
}

fn is_on(piece: Piece, point: Point, slack: Int) -> Bool {
  piece.shapes().any(shape => shape.covers(point) or shape.passes_within(slack, point))
}

pub data Hold { piece: Piece, grip: Grip, from: Point }

// The selected piece comes first, so that it can be dragged out from behind the others. `reach` is
// how large a handle is on this screen.
pub fn take_hold(room: Room, selected: Piece?, from: Point, reach: Int) -> Hold? {
  slack = reach / 3
  if selected is some(piece) {
    if is_on_handle(turn_handle(piece), piece, from, reach) {
      return Hold { piece, grip: :turn_handle, from }
    }

    if is_on_handle(size_handle(piece), piece, from, reach) {
      return Hold { piece, grip: :size_handle, from }
    }

    if is_on(piece, from, slack) { return Hold { piece, grip: :body, from } }
  }

  Hold { piece: try piece_at(room, from, slack), grip: :body, from }
}

// On a phone a handle's reach can cover a small piece, so the middle of the piece is kept clear.
fn is_on_handle(handle: Point, piece: Piece, point: Point, reach: Int) -> Bool {
  point.is_within(reach, handle)
    and point.minus(handle).length() < point.minus(piece.placement.middle()).length()
}

// Where the piece would be if the pointer let go at this point.
pub fn Hold.dragged_to(self, point: Point) -> Placement {
  start = @piece.placement
  (before, after) = (@from.minus(start.middle()), point.minus(start.middle()))
  match @grip {
    :body => start.moved_by(point.x - @from.x, point.y - @from.y)
    :size_handle =>
      start.sized(rounded(F64(start.size) * after.length() / max(before.length(), 1.0)))
    :turn_handle => {
      turned = start.turned_by(rounded(before.degrees_to(after)))
      if turned.turn.abs() <= upright_pull { Placement { ..turned, turn: 0 } } else { turned }
    }
  }
}
