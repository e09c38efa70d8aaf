test "straight commands are followed exactly, and each M begins a stroke" {
  drawn = strokes("M 1 2 H 3.5 V -4 L 0 0 Z M 7 7 L 8 8")
  expect drawn.map(stroke => svg_path(stroke)) == ["M10 20L35 20L35 -40L0 0L10 20", "M70 70L80 80"]
}

test "a curve passes through its middle and its end" {
  expect svg_path(strokes("M 0 0 Q 8 8 16 0")[0]) == "M0 0L40 30L80 40L120 30L160 0"
  expect strokes("M 0 0 C 0 8 16 8 16 0")[0][2] == Point { x: 80, y: 60 }
}

test "an oval is closed, and keeps its radius" {
  ring = strokes("O 10 20 50 50")[0]
  expect ring.first() == ring.last()
  expect ring.all(point => point.minus(Point { x: 100, y: 200 }).length().is_near(500.0, 1.0))
}

test "a rectangle has sharp or round corners" {
  expect svg_path(strokes("R 1 2 3 4 0")[0]) == "M40 60L10 60L10 20L40 20L40 60"
  rounded = strokes("R 0 0 30 40 5")[0]
  expect rounded.has(Point { x: 50, y: 0 }) and not rounded.has(Point { x: 0, y: 0 })
}
