import ./example { parlor }
import ./furniture { Kind }
import ./tracing

test "a piece that's nearly on the outline is eased onto it, and stays upright" {
  rough = Room.furnished([(:arc_lamp, Placement { x: 6260, y: 3400, turn: 6 })])
  snapped = snap(rough, 1) else panic("it didn't snap")
  expect elephant.score(rough) <= 2
  expect elephant.credited(snapped) == [16, 17, 18, 19, 20, 21, 22]
  expect snapped.pieces[0].placement.turn.abs() <= Kind.arc_lamp.lean
}

test "a piece that's far from the elephant is left alone" {
  expect snap(Room.furnished([(:clock, Placement { x: 8800, y: 800 })]), 1) is none
  expect snap(Room.furnished([(:clock, Placement { x: 8800, y: 800, turn: 15 })]), 1) is none
  expect snap(Room(), 1) is none
}

test "a piece isn't drawn to stretches that another one traces" {
  var room = Room.furnished([(:arc_lamp, Placement { x: 6130, y: 3520 })])
  room.add(:books, Placement { x: 6200, y: 1500 })
  expect snap(room, 2) is none
  room.remove(1)
  expect snap(room, 2) is not none
}

test "a hidden piece doesn't keep Snap from the stretches that it would cover or trace" {
  rough = Room.furnished([(:arc_lamp, Placement { x: 6260, y: 3400, turn: 6 })])
  alone = snap(rough, 1) else panic("it didn't snap")
  (kind, placement) = each(
    (Kind.sofa, Placement { x: 6200, y: 2800, size: 200 }),
    (Kind.arc_lamp, Placement { x: 6130, y: 3520 }),
  )

  var room = copy rough
  room.add(kind, placement)
  expect snap(room, 1)?.piece(1) != alone.piece(1)
  room.set_hidden(2, true)
  expect snap(room, 1)?.shown() == alone.pieces
}

test "Snap and suggestions aim at just the ink that counts" (kind: Kind, placement: Placement) {
  shapes = Piece { id: 1, kind, placement }.shapes()
  at_reach = (1.0 - F64(tracing.reach) / F64(pull)).powi(2)
  for edge in shapes.flat_map(shape => shape.edges()) {
    mark = Mark { at: edge.from, heading: edge.heading() }
    expect (closeness(mark, shapes) >= at_reach) == tracing.is_followed(mark, shapes)
  }
}

fn parlor_with(pose: Pose) -> Room {
  var room = copy parlor
  room.place_elephant(pose)
  room
}

test "an elephant that's a little out of place, turn or size is eased back onto the furniture" {
  rough = parlor_with(
    each(
      Pose { x: 4740, y: 3070 },
      Pose { turn: -6 },
      Pose { size: 93 },
      Pose { turn: 4, size: 110 },
    )
  )
  snapped = snap_elephant(rough) else panic("it didn't snap")
  expect elephant.score(rough) < 25 and elephant.score(snapped) >= 39
  expect snapped.pieces == parlor.pieces
}

test "an elephant isn't snapped to a fit that traces less, or to furniture that's far off" {
  expect snap_elephant(parlor) is none
  expect snap_elephant(Room.furnished([(:clock, Placement { x: 8800, y: 800 })])) is none
  expect snap_elephant(Room()) is none
}

test "Snap doesn't pull the elephant over the margin" {
  // The feet are on the margin, and the shelf's top is about 10 pixels below the front one.
  var room = Room(Pose { y: 4000 })
  room.add(:shelf, Placement { x: 4260, y: 6400, size: 60 })
  animal = elephant.in_pose((snap_elephant(room) else room).pose)
  expect animal.body.all(point => point.y <= 6200)
}
