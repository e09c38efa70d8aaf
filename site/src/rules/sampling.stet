// Points that are spread evenly over a piece's lines, by which shares of its ink are estimated.
import ./furniture { Kind }
import ./geometry { Mark, Point, length_of, marks_along, rounded }
import ./room { Piece }
import ./shape { Shape }

const samples_per_piece = 60.0
const samples = Kind.all.map(kind => sample_ink(kind.drawing()))

pub fn samples_of(kind: Kind) -> read List<Mark> { samples[Int(kind)] }

pub fn ink_of(piece: Piece) -> List<Point> {
  piece.placement.apply(samples_of(piece.kind).map(mark => mark.at))
}

// It leaves out the ink that the drawing covers by itself.
fn sample_ink(drawing: [Shape]) -> List<Mark> {
  spacing = drawing.sum(shape => length_of(shape.points)) / samples_per_piece

  var marks = List<Mark>()
  for layer, shape in drawing {
    for mark in marks_along(shape.points, rounded(length_of(shape.points) / spacing)) {
      if not drawing[layer + 1..].any(nearer => nearer.covers(mark.at)) { marks.push(mark) }
    }
  }

  marks
}
