import ./example { parlor }
import ./pose { Pose, Stance }
import ./puzzle { Puzzle }

test "hints alone trace nine tenths of every elephant, facing either way" {
  set_time_limit(120s)
  pose = Pose { stance: each(Stance.all), is_mirrored: each(false, true) }
  var room = Room(pose)
  for seed in 0..30 {
    if find(room, seed) is some(hint) { room = hint.room }
  }

  expect elephant.score(room) * 10 >= elephant.in_pose(pose).stretches.size * 9
}

test "a hint adds one piece, and leaves the others as they were" {
  var room = Room()
  room.add(:arc_lamp, Placement { x: 6110, y: 3520 })
  hint = find(room, 1) else panic("there was no hint")
  expect hint.room.pieces.filter(piece => piece.id != hint.id) == room.pieces
  expect hint.room.pieces.size == 2
}

test "hints alone trace nine tenths of every elephant: small, large, on end or upside down" {
  set_time_limit(120s)
  (x, y, size, turn) =
    each((2500, 2000, 60, 0), (3300, 3300, 75, 90), (4800, 2900, 130, 0), (4800, 3200, 100, 180))
  pose = Pose { stance: each(Stance.all), x, y, size, turn }
  var room = Room(pose)
  for seed in 0..40 {
    if find(room, seed) is some(hint) { room = hint.room }
    if Puzzle.of(room) is not none { break }
  }

  expect room.pose == pose
    and elephant.score(room) * 10 >= elephant.in_pose(pose).stretches.size * 9
}

test "a suggestion is the one that the room would get without its hidden pieces" {
  set_time_limit(120s)
  var hidden = copy parlor, removed = copy parlor
  for piece in each(parlor.pieces[..13], parlor.pieces[13..]) {
    hidden.set_hidden(piece.id, true)
    removed.remove(piece.id)
  }

  seed = each(0..6)
  hint = find(hidden, seed) else panic("there was no hint")
  expect hint.room.shown() == find(removed, seed)?.room.pieces
}
