const start = Placement { x: 1000, y: 2000 }
const corner = [Point { x: 100, y: -40 }]

test "a drawing is flipped, sized and turned clockwise about its middle" {
  expect start.apply(corner) == [Point { x: 1100, y: 1960 }]
  expect start.sized(150).apply(corner) == [Point { x: 1150, y: 1940 }]
  expect start.turned_by(90).apply(corner) == [Point { x: 1040, y: 2100 }]
  expect start.turned_by(90).flipped().apply(corner) == [Point { x: 960, y: 2100 }]
}

test "a piece stops at the walls and at its limits of size, and turns right round" {
  expect start.moved_by(-5000, 9000).middle() == Point { x: 0, y: 6400 }
  expect start.sized(10).size == 50 and start.sized(900).size == 200
  expect start.turned_by(185).turn == -175 and start.turned_by(-180).turn == 180
}

test "flipping twice changes nothing" (placement: Placement) {
  expect placement.flipped().flipped() == placement
}
