test "each run is cut into equal stretches, in the order that they're drawn" {
  elephant = from_drawing("back M 0 0 H 120\nbelly M 120 0 V 12\ntail M 0 50 H 60\neye M 5 6")
  expect elephant.parts == [:back, :back, :belly, :tail]
  expect elephant.stretches[1].marks.map(mark => mark.at.x) == [650, 750, 850, 950, 1050, 1150]
  expect pen.svg_path(elephant.body) == "M0 0L1200 0L1200 0L1200 120"
  expect elephant.eye == Point { x: 50, y: 60 }
}
