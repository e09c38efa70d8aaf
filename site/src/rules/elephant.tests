import ./furniture { Kind }
import ./geometry { room_bounds }
import ./placement { Placement }
import ./shape { Shape }

test "each run is cut into equal stretches, in the order that they're drawn" {
  elephant =
    from_drawing("back M 0 0 H 120\nbelly M 120 0 V 12\ntail M 0 50 H 60\neye M 5 6", false)
  expect elephant.parts == [:back, :back, :belly, :tail]
  expect elephant.stretches[1].marks.map(mark => mark.at.x) == [650, 750, 850, 950, 1050, 1150]
  expect pen.svg_path(elephant.body) == "M0 0L1200 0L1200 0L1200 120"
  expect elephant.eye == Point { x: 50, y: 60 }
}

test "every elephant is whole, and inside the room" {
  pose = Pose { stance: each(Stance.all), is_mirrored: each(false, true) }
  elephant = in_pose(pose)
  expect Part.all.all(part => elephant.parts.has(part))
  expect elephant.body.first() == elephant.body.last()
  expect elephant.labels.size == elephant.stretches.size
  expect elephant.body.all(point => room_bounds.has(point, margin: -500))
}

test "a mirrored elephant is the same distance from the other wall" {
  expect in_pose(Pose {}).eye == Point { x: 3120, y: 2400 }
  expect in_pose(Pose { is_mirrored: true }).eye == Point { x: 6480, y: 2400 }
}

fn outlines(elephant: Elephant) -> List<Shape> {
  [elephant.body, elephant.ear, elephant.tail].map(points => Shape(:line, points))
}

test "the marks lie on the elephant that's shown, run its way, and leave none of it out" {
  elephant = in_pose(Pose { stance: each(Stance.all), is_mirrored: each(false, true) })
  marks = elephant.stretches.flat_map(stretch => stretch.marks)
  edges = outlines(elephant).flat_map(outline => outline.edges())
  for mark in marks {
    expect edges.any(edge => {
      edge.heading() == mark.heading and edge.nearest_to(mark.at).is_within(3, mark.at)
    })
  }

  // A stretch is less than 84 pixels long, so its marks are less than 14 apart.
  for edge in edges {
    for step in 0..=20 {
      expect marks.any(mark => mark.at.is_within(70, edge.point_at(step, 20)))
    }
  }
}

test "no two numbers are the same stretch of the elephant" {
  stretches = in_pose(Pose { stance: each(Stance.all), is_mirrored: each(false, true) }).stretches
  for index, stretch in stretches {
    alone = Shape(:line, stretch.marks.map(mark => mark.at))
    expect tracing.credited(stretches, [alone]) == [index + 1]
  }
}

fn traced_by(kind: Kind, placement: Placement) -> List<Int> {
  credited(Room.furnished([(kind, placement)]))
}

test "an armchair's buttons trace nothing" {
  expect traced_by(:armchair, Placement { x: 2526, y: 4147, size: 50, turn: -177 }) == []
}

test "a book pile's corners don't trace a slope" {
  expect traced_by(:books, Placement { x: 6470, y: 2400, size: 114 }) == []
}

test "a curve of short edges traces a stretch, as one long edge does" {
  expect traced_by(:mirror, Placement { x: 3100, y: 1960, size: 50 }) == [11]
  expect traced_by(:shelf, Placement { x: 5200, y: 1700 }) == [15]
}
