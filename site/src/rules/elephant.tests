import ./furniture { Kind }
import ./geometry { room_bounds }
import ./shape { Shape }

test "each run is cut into equal stretches, in the order that they're drawn" {
  drawing = "back M 0 0 H 120\nbelly M 120 0 V 12\ntail M 0 50 H 60\neye M 5 6"
  elephant = from_drawing(drawing, Point { x: 0, y: 0 })
  expect elephant.parts == [:back, :back, :belly, :tail]
  expect elephant.stretches[1].marks.map(mark => mark.at.x) == [650, 750, 850, 950, 1050, 1150]
  expect pen.svg_path(elephant.body) == "M0 0L1200 0L1200 0L1200 120"
  expect elephant.eye == Point { x: 50, y: 60 }
}

test "every elephant is whole, and inside the room" {
  pose = Pose { stance: each(Stance.all), is_mirrored: each(false, true) }
  elephant = in_pose(pose)
  expect Part.all.all(part => elephant.parts.has(part))
  expect elephant.body.first() == elephant.body.last()
  expect elephant.labels.size == elephant.stretches.size
  expect elephant.body.all(point => room_bounds.has(point, margin: -500))
}

test "a mirrored elephant is the same distance from the other wall" {
  expect in_pose(Pose {}).eye == Point { x: 3120, y: 2400 }
  expect in_pose(Pose { is_mirrored: true }).eye == Point { x: 6480, y: 2400 }
}

fn outlines(elephant: Elephant) -> List<Shape> {
  [elephant.body, elephant.ear, elephant.tail].map(points => Shape(:line, points))
}

test "the marks lie on the elephant that's shown, run its way, and leave none of it out" {
  elephant = in_pose(Pose { stance: each(Stance.all), is_mirrored: each(false, true) })
  marks = elephant.stretches.flat_map(stretch => stretch.marks)
  edges = outlines(elephant).flat_map(outline => outline.edges())
  for mark in marks {
    expect edges.any(edge => {
      edge.heading().times(heading_scale) == mark.heading
        and edge.nearest_to(mark.at).is_within(3, mark.at)
    })
  }

  // A stretch is less than 84 pixels long, so its marks are less than 14 apart.
  for edge in edges {
    for step in 0..=20 {
      expect marks.any(mark => mark.at.is_within(70, edge.point_at(step, 20)))
    }
  }
}

test "no two numbers are the same stretch of the elephant" {
  stretches = in_pose(Pose { stance: each(Stance.all), is_mirrored: each(false, true) }).stretches
  for index, stretch in stretches {
    alone = Shape(:line, stretch.marks.map(mark => mark.at))
    expect tracing.credited(stretches, [alone]) == [index + 1]
  }
}

fn traced_by(kind: Kind, placement: Placement) -> List<Int> {
  credited(Room.furnished([(kind, placement)]))
}

test "an armchair's buttons trace nothing" {
  expect traced_by(:armchair, Placement { x: 2526, y: 4147, size: 50, turn: -177 }) == []
}

test "a book pile's corners don't trace a slope" {
  expect traced_by(:books, Placement { x: 6470, y: 2400, size: 114 }) == []
}

test "a curve of short edges traces a stretch, as one long edge does" {
  expect traced_by(:mirror, Placement { x: 3100, y: 1960, size: 50 }) == [11]
  expect traced_by(:shelf, Placement { x: 5200, y: 1700 }) == [15]
}

fn traced_by_shelf(pose: Pose, shelf: Placement) -> List<Int> {
  var room = Room(pose)
  room.add(:shelf, shelf)
  credited(room)
}

test "an edge may be 6 pixels of the picture off, whatever the elephant's size" {
  small = Pose { size: 60 }
  expect traced_by_shelf(small, Placement { x: 4480, y: 4670, size: 50 }) == [32]
  expect traced_by_shelf(small, Placement { x: 4480, y: 4690, size: 50 }) == []

  large = Pose { y: 2920, size: 140 }
  expect traced_by_shelf(large, Placement { x: 4040, y: 6250 }) == [32]
  expect traced_by_shelf(large, Placement { x: 4040, y: 6270 }) == []
}

test "a stretch keeps its number when the elephant is turned and flipped" {
  turned = Pose { size: 60, turn: 90 }
  shelf = Placement { x: 3380, y: 2880, turn: 90, size: 50 }
  expect traced_by_shelf(turned, shelf) == [32]

  flipped = turned.placed(turned.placement().flipped()) else panic("it didn't fit")
  expect flipped.turn == -90 and traced_by_shelf(flipped, shelf) == []
  expect traced_by_shelf(flipped, Placement { ..shelf, x: 6220, turn: -90 }) == [32]
}

// Where a point of an elephant that's as it started would go, worked out by angle and distance.
fn carried(point: Point, pose: Pose) -> Point {
  (x, y) =
    (F64(if pose.is_mirrored { 4800 - point.x } else { point.x - 4800 }), F64(point.y - 3200))
  (angle, distance) =
    (y.atan2(x) + F64(pose.turn).to_radians(), x.hypot(y) * F64(pose.size) / 100.0)
  Point { x: pose.x + rounded(distance * angle.cos()), y: pose.y + rounded(distance * angle.sin()) }
}

test "the marks, their headings and the outline all move, turn, grow and flip together" (
  stance: Stance,
  wanted: Placement,
) {
  pose = Pose { stance }.placed(wanted) else return
  (start, elephant) = (in_pose(Pose { stance }), in_pose(pose))
  expect elephant.parts == start.parts and elephant.stretches.size == start.stretches.size
  for index, stretch in start.stretches {
    for step, mark in stretch.marks {
      moved = elephant.stretches[index].marks[step]
      ahead = carried(mark.at.plus(mark.heading), pose).minus(moved.at)
      expect moved.at.is_within(2, carried(mark.at, pose))
      expect moved.heading.degrees_to(ahead).abs() < 0.1
    }
  }

  points = elephant.body + elephant.ear + elephant.tail + [elephant.eye]
  for index, point in start.body + start.ear + start.tail + [start.eye] {
    expect points[index].is_within(2, carried(point, pose))
  }
}

test "a number keeps its distance from the outline, and stays in the picture" {
  // Stretch 24 is the hind foot, whose middle starts at (650, 540).
  expect in_pose(Pose { size: 60 }).place_for_number(23) == Point { x: 5820, y: 4670 }
  expect in_pose(Pose { size: 60, turn: 90 }).place_for_number(23) == Point { x: 3330, y: 4220 }
  expect in_pose(Pose { is_mirrored: true }).place_for_number(23) == Point { x: 3100, y: 5550 }
  expect in_pose(Pose { y: 4000 }).place_for_number(23) == Point { x: 6500, y: 6290 }
}
