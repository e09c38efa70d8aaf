// Estimates how much of a piece's ink shows, and how much of that lies on the elephant.
import ./elephant { Elephant }
import ./furniture { Kind }
import ./geometry { Mark, Point, length_of, marks_along, room_bounds, rounded }
import ./room { Piece }
import ./shape { Shape }

// Counts of points that are spread evenly over the piece's lines.
pub data Exposure { total: Int, showing: Int, on_outline: Int }

const samples_per_piece = 60.0
const samples = Kind.all.map(kind => sample_ink(kind.drawing()))

pub fn samples_of(kind: Kind) -> read List<Mark> { samples[Int(kind)] }

pub fn ink_of(piece: Piece) -> List<Point> {
  piece.placement.apply(samples_of(piece.kind).map(mark => mark.at))
}

// It leaves out the ink that the drawing hides by itself.
fn sample_ink(drawing: [Shape]) -> List<Mark> {
  spacing = drawing.sum(shape => length_of(shape.points)) / samples_per_piece

  var marks = List<Mark>()
  for layer, shape in drawing {
    for mark in marks_along(shape.points, rounded(length_of(shape.points) / spacing)) {
      if not drawing[layer + 1..].any(nearer => nearer.covers(mark.at)) { marks.push(mark) }
    }
  }

  marks
}

// `in_front` has the shapes of each piece that's nearer than this one.
pub fn of(piece: Piece, in_front: [List<Shape>], elephant: Elephant) -> Exposure {
  ink = ink_of(piece)
  showing = ink.filter(point => {
    room_bounds.has(point) and not in_front.any(shapes => shapes.any(shape => shape.covers(point)))
  })

  Exposure {
    total: ink.size,
    showing: showing.size,
    on_outline: showing.count(point => elephant.stretches.any(stretch => stretch.passes(point))),
  }
}
