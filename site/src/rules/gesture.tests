import ./geometry { room_bounds }

// The clock is 92 pixels across.
const clock = Piece { id: 1, kind: :clock, placement: Placement { x: 3000, y: 2000 } }

fn at(x: Int, y: Int) -> Point { Point { x, y } }

fn clock_behind_mirror() -> Room {
  var room = Room()
  room.add(:clock, clock.placement)
  room.add(:mirror, clock.placement)
  room
}

test "a press takes the nearest piece, unless the selected one is there too" {
  room = clock_behind_mirror()
  expect take_hold(room, none, at(3000, 2000), 150)?.piece.kind == :mirror
  expect take_hold(room, clock, at(3000, 2000), 150)?.piece.kind == :clock
  expect take_hold(room, clock, at(3000, 2700), 150)?.piece.kind == :mirror
  expect take_hold(room, clock, at(6000, 2000), 150) is none
}

test "a handle is taken where it's drawn, but never from the middle of the piece" {
  room = clock_behind_mirror()
  expect turn_handle(clock) == at(3000, 1190) and size_handle(clock) == at(3550, 2550)
  expect take_hold(room, clock, at(3100, 1190), 150)?.grip == :turn_handle
  expect take_hold(room, clock, at(3550, 2450), 150)?.grip == :size_handle
  expect take_hold(room, clock, at(3050, 2050), 900)?.grip == :body
}

test "a turn that ends nearly upright is upright" {
  hold = Hold { piece: clock, grip: :turn_handle, from: at(3000, 1000) }
  expect hold.dragged_to(at(3030, 1000)).turn == 0
  expect hold.dragged_to(at(3070, 1000)).turn == 4
  expect hold.dragged_to(at(2000, 2000)).turn == -90
}

test "the handles can always be reached, and any drag gives a placement" (
  piece: Piece,
  grip: Grip,
  x: i16,
  y: i16,
) {
  expect room_bounds.has(turn_handle(piece)) and room_bounds.has(size_handle(piece))
  _ = Hold { piece, grip, from: piece.placement.middle() }.dragged_to(at(x, y))
}
