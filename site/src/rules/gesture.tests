import ./geometry { room_bounds }
import ./shape { Shape }

// The clock is 92 pixels across.
const clock =
  Subject.piece(Piece { id: 1, kind: :clock, placement: Placement { x: 3000, y: 2000 } })

fn at(x: Int, y: Int) -> Point { Point { x, y } }

fn clock_behind_mirror() -> Room {
  var room = Room()
  room.add(:clock, clock.placement())
  room.add(:mirror, clock.placement())
  room
}

test "a press takes the nearest piece, unless the selected one is there too" {
  room = clock_behind_mirror()
  mirror = Subject.piece(room.pieces[1])
  expect take_hold(room, none, at(3000, 2000), 150)?.subject == mirror
  expect take_hold(room, clock, at(3000, 2000), 150)?.subject == clock
  expect take_hold(room, clock, at(3000, 2700), 150)?.subject == mirror
  expect take_hold(room, clock, at(6000, 2000), 150) is none
}

test "a press goes through a hidden piece" {
  var room = clock_behind_mirror()
  room.set_hidden(2, true)
  expect take_hold(room, none, at(3000, 2000), 150)?.subject == clock
  expect take_hold(room, none, at(3000, 2700), 150) is none
}

test "a handle is taken where it's drawn, but never from the middle of the piece" {
  room = clock_behind_mirror()
  expect turn_handle(clock) == at(3000, 1190) and size_handle(clock) == at(3550, 2550)
  expect take_hold(room, clock, at(3100, 1190), 150)?.grip == :turn_handle
  expect take_hold(room, clock, at(3550, 2450), 150)?.grip == :size_handle
  expect take_hold(room, clock, at(3050, 2050), 900)?.grip == :body
}

test "a turn that ends nearly upright is upright" {
  hold = Hold { subject: clock, grip: :turn_handle, from: at(3000, 1000) }
  expect hold.dragged_to(at(3030, 1000)).turn == 0
  expect hold.dragged_to(at(3070, 1000)).turn == 4
  expect hold.dragged_to(at(2000, 2000)).turn == -90
}

test "the handles can always be reached, and any drag gives a placement" (
  subject: Subject,
  grip: Grip,
  x: i16,
  y: i16,
) {
  expect room_bounds.has(turn_handle(subject)) and room_bounds.has(size_handle(subject))
  _ = Hold { subject, grip, from: subject.placement().middle() }.dragged_to(at(x, y))
}

test "the elephant's box holds all of it, however it's placed" (pose: Pose) {
  (box, animal) = (Shape(:paper, box_around(:elephant(pose))), elephant.in_pose(pose))
  expect (animal.body + animal.ear + animal.tail).all(point => box.covers(point))
}
