// A finished picture, which is a room that really does hold its elephant.
import ./elephant
import ./room { Room }

// "Nearly all" is nine stretches in ten.
fn stretches_needed(total: Size) -> Size {
  claim result * 10 >= total * 9 and (result - 1) * 10 < total * 9

  (total * 9).ceil_div(10)
}

// Nobody is sent to hunt for an elephant that isn't there, whatever a link says.
pub type Puzzle { pub readonly room: Room }
  claim elephant.score(@room) * 10 >= elephant.in_pose(@room.pose).stretches.size * 9

pub fn Puzzle.of(room: Room) -> Puzzle? {
  claim match result {
    some(puzzle) => puzzle.room == room
    none => elephant.score(room) * 10 < elephant.in_pose(room.pose).stretches.size * 9
  }

  if elephant.score(room) < stretches_needed(elephant.in_pose(room.pose).stretches.size) {
    return none
  }

  Puzzle { room }
}

// What the workshop shows of a room that's being arranged.
pub data Progress { credited: List<Int>, total: Size, still_to_trace: Size }

pub fn Progress.of(room: Room) -> Progress {
  claim result.credited == elephant.credited(room)
  claim result.total == elephant.in_pose(room.pose).stretches.size

  // It asks for the fewest more stretches that would make nine tenths.
  spec goal = elephant.score(room) + result.still_to_trace
  claim goal * 10 >= result.total * 9
  claim result.still_to_trace == 0 or (goal - 1) * 10 < result.total * 9

  // Finish is offered exactly when it would work.
  claim result.can_finish() == (Puzzle.of(room) is not none)

  credited = elephant.credited(room)
  total = elephant.in_pose(room.pose).stretches.size
  Progress { still_to_trace: max(stretches_needed(total) - credited.size, 0), credited, total }
}

pub fn Progress.can_finish(self) -> Bool { @still_to_trace == 0 }

expect stretches_needed(43) == 39 and stretches_needed(40) == 36
