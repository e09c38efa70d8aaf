// Reads a flat picture as a room: what stands on what, and which piece is nearer.
import ./direction
import ./exposure
import ./furniture { Home, Kind }
import ./geometry { Bounds, Mark, Point, floor_line }
import ./room { Piece, Room }
import ./shape { Shape, bounds_of }

// A gap of up to this much still looks like touching.
const slack = 120

// A curtain may hang a little way down over the floor.
const hem = 500

// A piece that things can stand on, and how far down the room it reaches.
data Ledge { shapes: List<Shape>, bottom: Int }

pub type Layout {
  // Just the pieces that are shown, so a layer here is a position among those.
  pub readonly pieces: List<Piece>,
  // The shapes of each piece, and their bounds.
  pub readonly drawn: List<List<Shape>>,
  bounds: List<Bounds>,
  ledges: List<Ledge> = [],
  // How far forward each piece is, where the picture settles that.
  nearness: List<Int?> = [],
}

pub fn Layout.new(room: Room) -> Layout {
  pieces = room.shown()
  drawn = pieces.map(piece => piece.shapes())
  var layout = Layout { pieces, bounds: drawn.map(shapes => bounds_of(shapes)), drawn }
  for layer, piece in pieces {
    shapes = layout.drawn[layer]
    if can_bear_things(piece.kind) {
      layout.ledges.push(Ledge { shapes, bottom: layout.bounds[layer].bottom })
    }
  }

  for layer, piece in pieces {
    layout.nearness.push(layout.nearness_of(piece.kind.home, layout.drawn[layer]))
  }

  layout
}

fn can_bear_things(kind: Kind) -> Bool {
  kind is :sofa | :armchair | :wicker_chair | :rocking_chair | :pouffe | :tea_table | :side_table
    | :drawers | :bookcase | :shelf | :window | :books
}

// Whether a thing with these shapes is where it belongs.
pub fn Layout.is_at_home(self, home: Home, shapes: [Shape]) -> Bool {
  bounds = bounds_of(shapes)
  match home {
    :floor => bounds.bottom >= floor_line
    :surface => bounds.bottom >= floor_line or @has_ledge_under(shapes)
    :wall => bounds.bottom <= floor_line + hem
    :ceiling => bounds.top <= slack
    :underfoot => bounds.top >= floor_line - slack
  }
}

// The kind of a piece that this one is drawn over, although that one stands nearer.
pub fn Layout.cut_through_by(self, layer: Size) -> Kind? {
  own = try @nearness[layer]
  ink = exposure.ink_of(@pieces[layer])
  for behind in 0..layer {
    other = @nearness[behind] else continue
    if other <= own + slack { continue }
    overlap = ink.count(point => @covers(behind, point))
    if overlap * 10 > ink.size { return @pieces[behind].kind }
  }

  none
}

// Whether a third of the piece's ink is where two other pieces are too. Rugs don't count, since
// everything stands on those.
pub fn Layout.is_in_heap(self, layer: Size) -> Bool {
  ink = exposure.ink_of(@pieces[layer])

  var depths = List.filled(ink.size, 0)
  for other, piece in @pieces {
    if other == layer or piece.kind.home == :underfoot { continue }
    for index, point in ink {
      if @covers(other, point) { depths[index] += 1 }
    }
  }

  depths.count(depth => depth >= 2) * 3 > ink.size
}

// Whether the piece at this layer has a wash at the point.
fn Layout.covers(self, layer: Size, point: Point) -> Bool {
  @bounds[layer].has(point) and @drawn[layer].any(shape => shape.covers(point))
}

// The wall is behind a rug, and a rug is under whatever stands on the floor. There, the piece that
// reaches lower is nearer. Anything that's off the floor could be at any depth.
fn Layout.nearness_of(self, home: Home, shapes: [Shape]) -> Int? {
  bottom = bounds_of(shapes).bottom
  match home {
    :wall => 0
    :underfoot => floor_line / 2
    :floor if bottom >= floor_line => bottom
    :surface if bottom >= floor_line and not @has_ledge_under(shapes) => bottom
    else => none
  }
}

fn Layout.has_ledge_under(self, shapes: [Shape]) -> Bool {
  bottom = bounds_of(shapes).bottom
  sole = shapes.flat_map(shape => shape.points.filter(point => point.y >= bottom - 20))
  foot = Point { x: Bounds.around(sole).middle().x, y: bottom }
  @ledges.any(ledge => ledge.bears(foot))
}

// It needs a level edge at the foot. It also has to reach lower, or a pile would bear itself.
fn Ledge.bears(self, foot: Point) -> Bool {
  level = Mark { at: foot, heading: Point { x: 1, y: 0 } }
  @bottom > foot.y and @shapes.any(shape => {
    shape.bounds.has(foot, margin: slack) and shape.edges().any(edge => {
      direction.is_parallel(level, edge) and edge.nearest_to(foot).is_within(slack, foot)
    })
  })
}
