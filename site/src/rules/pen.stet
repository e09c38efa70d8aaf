// Reads the paths that the elephant and the furniture are drawn with. They're SVG's absolute
// commands M, L, H, V, Q, C and Z, in pixels and with spaces between all words, and two more:
//
//     O x y rx ry               an oval round (x, y)
//     R x y width height r      a rectangle whose corners have the radius r
//
// Curves come out as short straight edges. Only the page's own drawings are read, as it's built, so
// a mistake in one stops the build.
import math { pi }
import ./geometry { Point, rounded }

const units_per_pixel = 10.0

// A curve gets an edge for about this many pixels of its length.
const edge_length = 8.0

data Pixel { x: F64, y: F64 }
Pixel is vector

fn Pixel.distance_to(self, other: Pixel) -> F64 { (other.x - @x).hypot(other.y - @y) }

fn Pixel.in_room(self) -> Point {
  Point { x: rounded(@x * units_per_pixel), y: rounded(@y * units_per_pixel) }
}

// Each M, O and R begins a new stroke.
pub fn strokes(path: Str) -> List<List<Point>> {
  var drawn = List<List<Pixel>>()
  for (letter, numbers) in commands(path) {
    match (letter, numbers[..]) {
      ('M', [x, y]) => drawn.push([Pixel { x, y }])
      ('O', [x, y, rx, ry]) => drawn.push(oval(Pixel { x, y }, rx, ry))
      ('R', [x, y, width, height, radius]) => drawn.push(rectangle(x, y, width, height, radius))
      else => continue_stroke(edit drawn[drawn.size - 1], letter, numbers)
    }
  }

  drawn.map(stroke => stroke.map(pixel => pixel.in_room()))
}

fn commands(path: Str) -> List<(u8, List<F64>)> {
  var found = List<(u8, List<F64>)>()
  for word in path.words() {
    match word.to_float() {
      some(number) => found[found.size - 1].1.push(number)
      none => found.push((word[0], []))
    }
  }

  found
}

fn continue_stroke(edit stroke: List<Pixel>, letter: u8, numbers: [F64]) {
  pen = stroke[stroke.size - 1]
  match (letter, numbers) {
    ('L', [x, y]) => stroke.push(Pixel { x, y })
    ('H', [x]) => stroke.push(Pixel { ..pen, x })
    ('V', [y]) => stroke.push(Pixel { ..pen, y })
    ('Z', []) => stroke.push(stroke[0])
    ('C', [x1, y1, x2, y2, x, y]) => {
      stroke.append(curve(pen, Pixel { x: x1, y: y1 }, Pixel { x: x2, y: y2 }, Pixel { x, y }))
    }
    ('Q', [x1, y1, x, y]) => {
      (pull, end) = (Pixel { x: x1, y: y1 }, Pixel { x, y })
      stroke.append(curve(pen, (pen + pull * 2.0) / 3.0, (end + pull * 2.0) / 3.0, end))
    }
    else => panic("a path has an unknown command, or the wrong count of numbers")
  }
}

fn steps_for(length: F64, fewest: Int) -> Int {
  max((length / edge_length).ceil().to_int_clamped(), fewest)
}

// A cubic Bézier curve, without its first point.
fn curve(start: Pixel, first: Pixel, second: Pixel, end: Pixel) -> List<Pixel> {
  steps =
    steps_for(start.distance_to(first) + first.distance_to(second) + second.distance_to(end), 4)
  List.filled_by(steps, step => {
    t = F64(step + 1) / F64(steps)
    u = 1.0 - t
    start * (u * u * u) + first * (3.0 * u * u * t) + second * (3.0 * u * t * t) + end * (t * t * t)
  })
}

// A quarter of an oval, going clockwise. Quarter 0 starts at three o'clock.
fn quarter(middle: Pixel, rx: F64, ry: F64, which: Int) -> List<Pixel> {
  if rx == 0.0 { return [middle] }
  steps = steps_for(max(rx, ry) * pi / 2.0, 3)
  List.filled_by(steps + 1, step => {
    angle = (F64(which) + F64(step) / F64(steps)) * pi / 2.0
    Pixel { x: middle.x + rx * angle.cos(), y: middle.y + ry * angle.sin() }
  })
}

fn oval(middle: Pixel, rx: F64, ry: F64) -> List<Pixel> {
  var points: List<Pixel> = [Pixel { ..middle, x: middle.x + rx }]
  for which in 0..4 { points.extend(quarter(middle, rx, ry, which)[1..]) }
  points
}

fn rectangle(x: F64, y: F64, width: F64, height: F64, radius: F64) -> List<Pixel> {
  (left, top) = (x + radius, y + radius)
  (right, bottom) = (x + width - radius, y + height - radius)

  var points = List<Pixel>()
  for which, (cx, cy) in [(right, bottom), (left, bottom), (left, top), (right, top)] {
    points.append(quarter(Pixel { x: cx, y: cy }, radius, radius, which))
  }

  points.push(points[0])
  points
}

// The outline of a tube that's `width` pixels across, and has the stroke along its middle.
pub fn tube(stroke: [Point], width: F64) -> List<Point> {
  var left = List<Point>(), right = List<Point>()
  for index, point in stroke {
    heading = stroke[min(index + 1, stroke.size - 1)].minus(stroke[max(index - 1, 0)])
    offset = heading.to_the_left(width * units_per_pixel / 2.0)
    left.push(point.plus(offset))
    right.push(point.minus(offset))
  }

  left + right.reversed() + [left[0]]
}

// The SVG path that draws a stroke.
pub fn svg_path(points: [Point]) -> Text {
  "M" + points.map(point => "{point.x} {point.y}").join("L")
}
