import ../helpers { example_id }
import ./example { parlor }
import ./placement { Placement }
import ./room { Room }

const trunk = Point { x: 2680, y: 3700 }
const ear = Point { x: 4200, y: 2700 }
const tail = Point { x: 7400, y: 3600 }

fn hunt_in(room: Room) -> Hunt { Hunt(Puzzle.of(room) else panic("the room isn't finished")) }

test "the trunk, the ear and the tail are found in turn" {
  var hunt = hunt_in(parlor)
  for (part, point) in [(Part.trunk, trunk), (Part.ear, ear), (Part.tail, tail)] {
    expect hunt.sought() == part
    expect hunt.guess(point) == :found
  }

  hunt.give_up()
  expect hunt.is_over() and not hunt.has_given_up and hunt.misses == 0
  expect hunt.guess(trunk) is none
}

test "a miss says how far off it was" {
  var hunt = hunt_in(parlor)
  expect hunt.guess(Point { x: 500, y: 500 }) == :cold
  expect hunt.guess(Point { x: 1900, y: 2800 }) == :warm
  expect hunt.guess(Point { x: 6000, y: 3000 }) == :wrong_part
  expect hunt.guess(tail) == :cold
  expect hunt.misses == 4 and hunt.sought() == :trunk
}

test "a part that no edge traces isn't asked for" {
  var room = copy parlor
  room.remove(example_id(:wicker_chair))  // Its back is the tail.
  expect hunt_in(room).parts() == [:trunk, :ear]
}

test "there are three squints, and giving up ends the hunt" {
  var hunt = hunt_in(parlor)
  for _ in 0..5 { hunt.squint() }
  expect hunt.squints == 3
  hunt.give_up()
  expect hunt.sought() is none and hunt.guess(trunk) is none
}

test "pointing at the trunk finds it, even where no edge traces it" {
  // The swan lamp's neck is the trunk's underside, and the clock traces the chin.
  var room = copy parlor
  room.remove(example_id(:swan_lamp))
  room.add(:clock, Placement { x: 3550, y: 3050 })
  var hunt = hunt_in(room)
  expect hunt.guess(Point { x: 3050, y: 3390 }) == :found
}
