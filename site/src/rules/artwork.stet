// Turns the text of drawings/furniture.txt into shapes. That file's first lines give its form.
import ./geometry { Point }
import ./pen
import ./shape { Shape, Tone, bounds_of }

const furniture_drawings: Str = embed "../drawings/furniture.txt"

pub fn drawing_of(name: Str) -> List<Shape> { read_drawing(furniture_drawings, name) }

// The shapes come back with their middle at the origin, so that a piece turns about its middle.
fn read_drawing(drawings: Str, name: Str) -> List<Shape> {
  (_, some(rest)) =
    drawings.cut_text("[{name}]\n") else panic("a piece of furniture has no drawing")
  shapes = rest.cut_text("\n\n").0.lines().flat_map(line => read_line(line))
  middle = bounds_of(shapes).middle()
  shapes.map(shape => Shape(shape.tone, shape.points.map(point => point.minus(middle))))
}

fn read_line(line: Str) -> List<Shape> {
  one_side = line.strip_prefix("both ") else line
  (word, some(path)) = one_side.cut(' ') else panic("a line of a drawing has no path")
  tone = Tone.from_name(word) else panic("a drawing uses an unknown tone")

  var strokes = strokes_or_tubes(path)
  if line.starts_with("both ") { strokes.append(strokes.map(stroke => mirrored(stroke))) }
  strokes.map(stroke => Shape(tone, stroke))
}

fn strokes_or_tubes(path: Str) -> List<List<Point>> {
  (first_word, rest) = path.cut(' ')
  width = first_word.to_float() else return pen.strokes(path)
  pen.strokes(rest else panic("a tube has no path")).map(stroke => pen.tube(stroke, width))
}

fn mirrored(stroke: [Point]) -> List<Point> { stroke.map(point => Point { ..point, x: -point.x }) }

test "a drawing is read up to its blank line, mirrored where it says so, and centered" {
  drawings = "[first]\nboth line M 1 0 L 3 4\nwood 2 M 0 0 V 4\n\n[second]\nline M 0 0 H 99\n"
  expect read_drawing(drawings, "first")
      .map(shape => "{shape.tone.name} {pen.svg_path(shape.points)}")
    == ["line M10 -20L30 20", "line M-10 -20L-30 20", "wood M10 -20L10 20L-10 20L-10 -20L10 -20"]
}
