// A finished picture, which is a room that really does hold its elephant.
import ./elephant
import ./room { Room }

// "Nearly all" is nine stretches in ten.
pub fn stretches_needed(total: Size) -> Size {
  claim result * 10 >= total * 9 and (result - 1) * 10 < total * 9

  (total * 9).ceil_div(10)
}

// Nobody is sent to hunt for an elephant that isn't there, whatever a link says.
pub type Puzzle { pub readonly room: Room }
  claim elephant.score(@room) * 10 >= elephant.in_pose(@room.pose).stretches.size * 9

pub fn Puzzle.of(room: Room) -> Puzzle? {
  claim match result {
    some(puzzle) => puzzle.room == room
    none => elephant.score(room) * 10 < elephant.in_pose(room.pose).stretches.size * 9
  }

  if elephant.score(room) < stretches_needed(elephant.in_pose(room.pose).stretches.size) {
    return none
  }

  Puzzle { room }
}

expect stretches_needed(43) == 39 and stretches_needed(40) == 36
