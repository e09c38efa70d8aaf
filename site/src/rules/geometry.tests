test "marks are evenly spaced, round a corner too" {
  corner = [
    Point { x: 0, y: 0 },
    Point { x: 100, y: 0 },
    Point { x: 100, y: 0 },
    Point { x: 100, y: 200 },
  ]
  expect marks_along(corner, 3) == [
    Mark { at: Point { x: 50, y: 0 }, heading: Point { x: 100, y: 0 } },
    Mark { at: Point { x: 100, y: 50 }, heading: Point { x: 0, y: 200 } },
    Mark { at: Point { x: 100, y: 150 }, heading: Point { x: 0, y: 200 } },
  ]
}

test "the nearest point of an edge is square across from it, or else at an end" {
  edge = Edge { from: Point { x: 0, y: 0 }, to: Point { x: 100, y: 100 } }
  expect edge.nearest_to(Point { x: 60, y: 0 }) == Point { x: 30, y: 30 }
  expect edge.nearest_to(Point { x: -5, y: -50 }) == edge.from
  expect edge.nearest_to(Point { x: 500, y: 90 }) == edge.to
}

test "a distance is measured in a straight line" {
  origin = Point { x: 0, y: 0 }
  expect Point { x: 48, y: -64 }.is_within(80, origin)
  expect not Point { x: 49, y: -64 }.is_within(80, origin)
}
