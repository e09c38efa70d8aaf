// What a press in the room takes hold of, and what dragging it does.
import ./elephant
import ./geometry { Bounds, Point, room_height, room_width, rounded }
import ./placement { Placement }
import ./pose { Pose }
import ./room { Piece, Room }

// What can be selected and dragged.
pub type Subject = piece(Piece) | elephant(Pose)

pub fn Subject.placement(self) -> Placement {
  match self {
    :piece(piece) => piece.placement
    :elephant(pose) => pose.placement()
  }
}

// The bounds of its drawing.
fn Subject.frame(self) -> Bounds {
  match self {
    :piece(piece) => piece.kind.frame()
    :elephant(pose) => Bounds.around(elephant.outline_of(pose.stance))
  }
}

pub type Grip = body | turn_handle | size_handle

// The gap between a piece and the box that shows it's selected.
const padding = 90

// The turn handle stands this far above that box.
const stalk = 260

// Handles stay this far inside the room, so that they can be seen.
const handle_inset = 150

// A dragged turn that ends within this many degrees of upright is taken to mean upright.
const upright_pull = 2

// The corners of the box round it, clockwise from its top left, and closed.
pub fn box_around(subject: Subject) -> List<Point> {
  Bounds { left, top, right, bottom } = upright_box(subject)
  corners = [(left, top), (right, top), (right, bottom), (left, bottom), (left, top)]
  unscaled(subject).apply(corners.map(((x, y)) => Point { x, y }))
}

pub fn turn_handle(subject: Subject) -> Point {
  box = upright_box(subject)
  handle_at(subject, Point { x: box.middle().x, y: box.top - stalk })
}

pub fn size_handle(subject: Subject) -> Point {
  box = upright_box(subject)
  handle_at(subject, Point { x: box.right, y: box.bottom })
}

// The box before it's turned, measured from the point that it turns about.
fn upright_box(subject: Subject) -> Bounds {
  (frame, placement) = (subject.frame(), subject.placement())
  middle = Placement { ..placement, x: 0, y: 0, turn: 0 }.apply([frame.middle()])[0]
  across = frame.width() * placement.size / 200 + padding
  down = frame.height() * placement.size / 200 + padding
  Bounds {
    left: middle.x - across,
    top: middle.y - down,
    right: middle.x + across,
    bottom: middle.y + down,
  }
}

fn unscaled(subject: Subject) -> Placement {
  Placement { ..subject.placement(), size: 100, is_flipped: false }
}

fn handle_at(subject: Subject, offset: Point) -> Point {
  place = unscaled(subject).apply([offset])[0]
  Point {
    x: place.x.clamp(handle_inset, room_width - handle_inset),
    y: place.y.clamp(handle_inset, room_height - handle_inset),
  }
}

// The nearest shown piece that has a wash under the point, or a line within `slack` of it.
pub fn piece_at(room: Room, point: Point, slack: Int) -> Piece? {
  claim if result is some(piece) { room.pieces.has(piece) and not piece.is_hidden }
  claim (result is none)
    == every piece in room.pieces { piece.is_hidden or not is_on(piece, point, slack) }

  room.shown().last_where(piece => is_on(piece, point, slack))
}

fn is_on(piece: Piece, point: Point, slack: Int) -> Bool {
  piece.shapes().any(shape => shape.covers(point) or shape.passes_within(slack, point))
}

pub data Hold { subject: Subject, grip: Grip, from: Point }

// What's selected comes first, so that a piece can be dragged out from behind the others, and the
// elephant from anywhere. `reach` is how large a handle is on this screen.
pub fn take_hold(room: Room, selected: Subject?, from: Point, reach: Int) -> Hold? {
  slack = reach / 3
  if selected is some(subject) {
    if is_on_handle(turn_handle(subject), subject, from, reach) {
      return Hold { subject, grip: :turn_handle, from }
    }

    if is_on_handle(size_handle(subject), subject, from, reach) {
      return Hold { subject, grip: :size_handle, from }
    }

    is_on_body = match subject {
      :piece(piece) => is_on(piece, from, slack)
      :elephant(_) => true
    }

    if is_on_body { return Hold { subject, grip: :body, from } }
  }

  Hold { subject: :piece(try piece_at(room, from, slack)), grip: :body, from }
}

// On a phone a handle's reach can cover a small piece, so the middle of the piece is kept clear.
fn is_on_handle(handle: Point, subject: Subject, point: Point, reach: Int) -> Bool {
  point.is_within(reach, handle)
    and point.minus(handle).length() < point.minus(subject.placement().middle()).length()
}

// The placement that the pointer asks for at this point.
pub fn Hold.dragged_to(self, point: Point) -> Placement {
  start = @subject.placement()
  (before, after) = (@from.minus(start.middle()), point.minus(start.middle()))
  match @grip {
    :body => start.moved_by(point.x - @from.x, point.y - @from.y)
    :size_handle =>
      start.sized(rounded(F64(start.size) * after.length() / max(before.length(), 1.0)))
    :turn_handle => {
      turned = start.turned_by(rounded(before.degrees_to(after)))
      if turned.turn.abs() <= upright_pull { Placement { ..turned, turn: 0 } } else { turned }
    }
  }
}

// Returns false, and leaves the room as it was, if the elephant wouldn't fit.
pub fn Subject.place_in(self, edit room: Room, placement: Placement) -> Bool {
  claim result or identical(room, old room)

  // Placing the elephant never moves the furniture, or the other way round.
  claim if self is :elephant(_) {
    room.pieces == old room.pieces
  } else {
    room.pose == old room.pose
  }

  match self {
    :piece(piece) => room.place(piece.id, placement)
    :elephant(pose) => room.place_elephant(pose.placed(placement) else return false)
  }

  true
}
