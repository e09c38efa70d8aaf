// Reads a flat picture as a room: what stands on what, and which piece is nearer.
import ./exposure
import ./furniture { Home, Kind }
import ./geometry { Bounds, Edge, Point, floor_line }
import ./room { Piece }
import ./shape { Shape, bounds_of }

// A gap of up to this much still looks like touching.
const slack = 120

// A curtain may hang a little way down over the floor.
const hem = 500

// Things slide off a piece that's turned by more degrees than this.
const steepest_ledge = 19

// A ledge is looked for this far under its edge, so that what else stands on it doesn't hide it.
const ledge_depth = 40

// An edge that things can stand on, and the layer of the piece that has it.
data Ledge { edge: Edge, layer: Size }

pub type Layout {
  // Just the pieces that are shown, so a layer here is a position among those.
  pub readonly pieces: List<Piece>,
  // The shapes of each piece, and their bounds.
  pub readonly drawn: List<List<Shape>>,
  bounds: List<Bounds>,
  // Points that are spread evenly over each piece's lines.
  ink: List<List<Point>>,
  ledges: List<Ledge> = [],
  // How far forward each piece is, where the picture settles that.
  nearness: List<Int?> = [],
}

pub fn Layout.new(take pieces: List<Piece>) -> Layout {
  drawn = pieces.map(piece => piece.shapes())
  ink = pieces.map(piece => exposure.ink_of(piece))
  var layout = Layout { pieces, ink, bounds: drawn.map(shapes => bounds_of(shapes)), drawn }
  for layer, piece in pieces {
    if piece.placement.turn.abs() > steepest_ledge { continue }
    for ledge in piece.kind.ledges() {
      ends = piece.placement.apply([ledge.from, ledge.to])
      layout.ledges.push(Ledge { edge: Edge { from: ends[0], to: ends[1] }, layer })
    }
  }

  for layer in 0..pieces.size { layout.nearness.push(layout.nearness_of(layer)) }
  layout
}

// Whether a thing with these shapes, at this layer, is where it belongs.
pub fn Layout.is_at_home(self, home: Home, shapes: [Shape], layer: Size) -> Bool {
  bounds = bounds_of(shapes)
  match home {
    :floor => bounds.bottom >= floor_line
    :surface => bounds.bottom >= floor_line or @bearer_of(shapes, layer) is not none
    :wall => bounds.bottom <= floor_line + hem
    :ceiling => bounds.top <= slack
    :underfoot => bounds.top >= floor_line - slack
  }
}

// The kind of a piece that this one is drawn over, although that one stands nearer.
pub fn Layout.cut_through_by(self, layer: Size) -> Kind? {
  own = try @nearness[layer]
  for behind in 0..layer {
    other = @nearness[behind] else continue
    if other <= own + slack { continue }

    // Either piece may be much the thinner or the smaller, so it's measured on both.
    if @overlaps(layer, behind) or @overlaps(behind, layer) { return @pieces[behind].kind }
  }

  none
}

// Whether more than a tenth of this layer's ink is where the other has a wash.
fn Layout.overlaps(self, layer: Size, other: Size) -> Bool {
  @ink[layer].count(point => @covers(other, point)) * 10 > @ink[layer].size
}

// Whether a third of the piece's ink is where two other pieces are too. Rugs don't count, since
// everything stands on those.
pub fn Layout.is_in_heap(self, layer: Size) -> Bool {
  ink = @ink[layer]

  var depths = List.filled(ink.size, 0)
  for other, piece in @pieces {
    if other == layer or piece.kind.home == :underfoot { continue }
    for index, point in ink {
      if @covers(other, point) { depths[index] += 1 }
    }
  }

  depths.count(depth => depth >= 2) * 3 > ink.size
}

// Whether the piece at this layer has a wash at the point.
fn Layout.covers(self, layer: Size, point: Point) -> Bool {
  @bounds[layer].has(point) and @drawn[layer].any(shape => shape.covers(point))
}

// The wall is behind a rug, and a rug is under whatever stands on the floor. There, the piece that
// reaches lower is nearer. A thing is as near as what it stands on, and anything else that's off
// the floor could be at any depth.
fn Layout.nearness_of(self, layer: Size) -> Int? {
  (home, bottom) = (@pieces[layer].kind.home, @bounds[layer].bottom)
  if home == :surface and @bearer_of(@drawn[layer], layer) is some(bearer) {
    return @nearness_of(bearer)
  }

  match home {
    :wall => 0
    :underfoot => floor_line / 2
    :floor | :surface if bottom >= floor_line => bottom
    else => none
  }
}

// The layer of the piece that a thing with these shapes stands on. Of several, it's the closest in
// the stack, looking behind the thing first.
fn Layout.bearer_of(self, shapes: [Shape], layer: Size) -> Size? {
  bottom = bounds_of(shapes).bottom
  sole = shapes.flat_map(shape => shape.points.filter(point => point.y >= bottom - 20))
  foot = Point { x: Bounds.around(sole).middle().x, y: bottom }
  @ledges
    .filter(ledge => @bears(ledge, foot, layer))
    .min_by(ledge => (ledge.layer > layer, (ledge.layer - layer).abs()))?.layer
}

// Whether the ledge bears the foot of a thing at this layer. Its piece has to reach lower than the
// foot, or two piles could bear each other.
fn Layout.bears(self, ledge: Ledge, foot: Point, layer: Size) -> Bool {
  spot = ledge.edge.nearest_to(foot)
  if @bounds[ledge.layer].bottom <= foot.y or not spot.is_within(slack, foot) { return false }

  for between in min(layer, ledge.layer) + 1..max(layer, ledge.layer) {
    if @covers(between, Point { ..spot, y: spot.y + ledge_depth }) { return false }
  }

  true
}
