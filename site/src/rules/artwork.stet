// Turns the text of drawings/furniture.txt into shapes. That file's first lines give its form.
import ./geometry { Edge, Point }
import ./pen
import ./shape { Shape, Tone, bounds_of }

const furniture_drawings: Str = embed "../drawings/furniture.txt"

pub data Artwork { shapes: List<Shape>, ledges: List<Edge> }

pub fn of(name: Str) -> Artwork { read_drawing(furniture_drawings, name) }

// It comes back with the shapes' middle at the origin, so that a piece turns about its middle.
fn read_drawing(drawings: Str, name: Str) -> Artwork {
  (_, some(rest)) =
    drawings.cut_text("[{name}]\n") else panic("a piece of furniture has no drawing")

  var shapes = List<Shape>(), ledges = List<Shape>()
  for line in rest.cut_text("\n\n").0.lines() {
    match line.strip_prefix("ledge ") {
      some(path) => ledges.append(pen.strokes(path).map(stroke => Shape(:line, stroke)))
      none => shapes.append(read_line(line))
    }
  }

  middle = bounds_of(shapes).middle()
  Artwork {
    shapes: shapes.map(shape => centered(shape, middle)),
    ledges: ledges.flat_map(ledge => centered(ledge, middle).edges()),
  }
}

fn centered(shape: Shape, middle: Point) -> Shape {
  Shape(shape.tone, shape.points.map(point => point.minus(middle)))
}

fn read_line(line: Str) -> List<Shape> {
  one_side = line.strip_prefix("both ") else line
  (word, some(path)) = one_side.cut(' ') else panic("a line of a drawing has no path")
  tone = Tone.from_name(word) else panic("a drawing uses an unknown tone")

  var strokes = strokes_or_tubes(path)
  if line.starts_with("both ") { strokes.append(strokes.map(stroke => mirrored(stroke))) }
  strokes.map(stroke => Shape(tone, stroke))
}

fn strokes_or_tubes(path: Str) -> List<List<Point>> {
  (first_word, rest) = path.cut(' ')
  width = first_word.to_float() else return pen.strokes(path)
  pen.strokes(rest else panic("a tube has no path")).map(stroke => pen.tube(stroke, width))
}

fn mirrored(stroke: [Point]) -> List<Point> { stroke.map(point => Point { ..point, x: -point.x }) }

test "a drawing is read up to its blank line, mirrored where it says so, and centered" {
  drawings = "[first]\nboth line M 1 0 L 3 4\nwood 2 M 0 0 V 4\n\n[second]\nline M 0 0 H 99\n"
  expect read_drawing(drawings, "first").shapes
      .map(shape => "{shape.tone.name} {pen.svg_path(shape.points)}")
    == ["line M10 -20L30 20", "line M-10 -20L-30 20", "wood M10 -20L10 20L-10 20L-10 -20L10 -20"]
}

test "a ledge isn't drawn, and moves with the drawing without shifting its middle" {
  first = read_drawing("[first]\nline M 0 0 L 2 4\nledge M 0 1 H 9\n", "first")
  expect first.shapes.map(shape => pen.svg_path(shape.points)) == ["M-10 -20L10 20"]
  expect first.ledges == [Edge { from: Point { x: -10, y: -10 }, to: Point { x: 80, y: -10 } }]
}
