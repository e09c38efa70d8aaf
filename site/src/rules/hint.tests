import ./elephant { strolling }

test "hints alone trace nine tenths of the elephant" {
  set_time_limit(120s)
  var room = Room()
  for seed in 0..30 {
    if find(room, strolling, seed) is some(hint) { room = hint.room }
  }

  expect strolling.score(room) >= 39
}

test "a hint adds one piece, and leaves the others as they were" {
  var room = Room()
  room.add(:arc_lamp, Placement { x: 6110, y: 3520 })
  hint = find(room, strolling, 1) else panic("there was no hint")
  expect hint.room.pieces.filter(piece => piece.id != hint.id) == room.pieces
  expect hint.room.pieces.size == 2
}
