import json

fn outline(pose: Pose) -> Bounds {
  animal = elephant.in_pose(pose)
  Bounds.around(animal.body + animal.ear + animal.tail)
}

test "a move stops at the margin, and slides along it" {
  // The trunk's tip is 304 pixels left of the pivot, the tail 262 right, and the feet 220 below.
  expect Pose {}.placed(Placement { x: 0, y: 3000 }) == Pose { x: 3240, y: 3000 }
  expect Pose {}.placed(Placement { x: 9600, y: 6400 }) == Pose { x: 6780, y: 4000 }
  expect Pose {}.placed(Placement { x: 4800, y: 0 }) == Pose { y: 1800 }
}

test "the size stays from 60 to 140, and what's too tall for the picture is refused" {
  expect Pose {}.placed(Placement { x: 4800, y: 3200, size: 59 }) == Pose { size: 60 }
  expect Pose {}.placed(Placement { x: 4800, y: 3200, size: 141 }) == Pose { y: 3120, size: 140 }
  expect Pose {}.placed(Placement { x: 4800, y: 3200, size: 140, turn: 10 }) is none
}

test "an elephant is shifted only until it touches the margin" (stance: Stance, wanted: Placement) {
  pose = Pose { stance }.placed(wanted) else return
  span = outline(pose)
  expect span.left >= 200 and span.right <= 9400 and span.top >= 200 and span.bottom <= 6200
  expect (pose.x <= wanted.x or span.left == 200) and (pose.x >= wanted.x or span.right == 9400)
  expect (pose.y <= wanted.y or span.top == 200) and (pose.y >= wanted.y or span.bottom == 6200)
}

test "every elephant takes every turn at the smallest size" {
  stance = each(Stance.all)
  for turn in -179..=180 {
    expect Pose { stance }.placed(Placement { x: 0, y: 0, turn, size: 60 })?.turn == turn
  }
}

test "each pose that was saved before elephants could be placed is where it always was" {
  (stance, is_mirrored) = (each(Stance.all), each(false, true))
  expect json.try_decode<Pose>("\{\"stance\":\"{stance.name}\",\"is_mirrored\":{is_mirrored}}")
    == Pose { stance, is_mirrored, x: 4800, y: 3200, turn: 0, size: 100 }
}

test "a saved pose is read only if it keeps to the limits" {
  expect json.try_decode<Pose>(`{"x":3240}`) == Pose { x: 3240 }
  text = each(`{"x":3239}`, `{"size":59}`, `{"y":2900,"size":141}`, `{"size":140}`, `{"turn":181}`)
  expect json.try_decode<Pose>(text) is none
}
