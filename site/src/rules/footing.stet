// Whether a piece is where such a thing belongs: on the floor, on the wall, or on other furniture.
import ./furniture { Home, Kind }
import ./geometry { Bounds, Mark, Point, floor_line }
import ./room { Piece }
import ./shape { Shape, bounds_of }
import ./tracing

// A gap of up to this much still looks like touching.
const slack = 120

// A curtain may hang a little way down over the floor.
const hem = 500

// A piece that things can stand on, and how far down the room it reaches.
pub data Ledge { shapes: List<Shape>, bottom: Int }

fn can_bear_things(kind: Kind) -> Bool {
  kind is :sofa | :armchair | :wicker_chair | :rocking_chair | :pouffe | :tea_table | :side_table
    | :drawers | :bookcase | :shelf | :window | :books
}

// `drawn` has the shapes of each piece.
pub fn ledges(pieces: [Piece], drawn: [List<Shape>]) -> List<Ledge> {
  var found = List<Ledge>()
  for layer, piece in pieces {
    if can_bear_things(piece.kind) {
      found.push(Ledge { shapes: drawn[layer], bottom: bounds_of(drawn[layer]).bottom })
    }
  }

  found
}

pub fn is_at_home(home: Home, shapes: [Shape], ledges: [Ledge]) -> Bool {
  bounds = bounds_of(shapes)
  match home {
    :floor => bounds.bottom >= floor_line
    :surface => bounds.bottom >= floor_line or ledges.any(ledge => ledge.bears(foot_of(shapes)))
    :wall => bounds.bottom <= floor_line + hem
    :ceiling => bounds.top <= slack
    :underfoot => bounds.top >= floor_line - slack
  }
}

// The middle of whatever part of the shapes is lowest.
fn foot_of(shapes: [Shape]) -> Point {
  bottom = bounds_of(shapes).bottom
  sole = shapes.flat_map(shape => shape.points.filter(point => point.y >= bottom - 20))
  Point { x: Bounds.around(sole).middle().x, y: bottom }
}

// It needs a level edge at the foot. It also has to reach lower, or a pile would bear itself.
fn Ledge.bears(self, foot: Point) -> Bool {
  level = Mark { at: foot, heading: Point { x: 1, y: 0 } }
  @bottom > foot.y and @shapes.any(shape => {
    shape.bounds.has(foot, margin: slack) and shape.edges().any(edge => {
      tracing.is_parallel(level, edge) and edge.nearest_to(foot).is_within(slack, foot)
    })
  })
}
