// Reads a flat picture as a room: what stands on what, and which piece is nearer.
import ./furniture { Home }
import ./geometry { Bounds, Edge, Point, floor_line, room_bounds }
import ./room { Piece }
import ./sampling
import ./shape { Shape, bounds_of }

// A gap of up to this much still looks like touching, above a pendant or under a thing's foot.
const touching_gap = 120

// A rug's far edge may lie this far up the wall, and still seem to be on the floor.
const rug_climb = 120

// Any wall piece may hang this far down over the floor, as a long curtain does.
const wall_overhang = 500

// Two pieces on the floor stand side by side unless one reaches more than this much lower.
const side_by_side = 120

// A thing's sole is its points within this of its lowest. Taking the lowest alone would put the
// foot of a flat base at one corner, as soon as it's tilted a little.
const sole_height = 20

// Things slide off a piece that's turned by more degrees than this.
const steepest_ledge = 19

// A ledge is looked for this far under its edge, so that what else is on it doesn't cover it.
const under_ledge = 40

// An edge that things can stand on, and the layer of the piece that has it.
data Ledge { edge: Edge, layer: Size }

// How far forward a piece is.
type Depth = on_wall | flat_on_floor | standing(base: Int)

// The wall is behind a rug, and a rug is under whatever stands on the floor, wherever each is.
table is_nearer(depth: Depth, other: Depth) -> Bool {
  :standing(base) | :standing(other_base)      => base > other_base + side_by_side
  :standing(_)    | :flat_on_floor or :on_wall => true
  :flat_on_floor  | :on_wall                   => true
  _               | _                          => false
}

pub type Layout {
  // Just the pieces that are shown, so a layer here is a position among those.
  pub readonly pieces: List<Piece>,
  // The shapes of each piece, and their bounds.
  drawn: List<List<Shape>>,
  bounds: List<Bounds>,
  // Points that are spread evenly over each piece's lines.
  pub readonly ink: List<List<Point>>,
  ledges: List<Ledge> = [],
  // Each piece's depth, where the picture settles that.
  depths: List<Depth?> = [],
}

pub fn Layout.new(take pieces: List<Piece>) -> Layout {
  drawn = pieces.map(piece => piece.shapes())
  ink = pieces.map(piece => sampling.ink_of(piece))
  var layout = Layout { pieces, ink, bounds: drawn.map(shapes => bounds_of(shapes)), drawn }
  for layer, piece in pieces {
    if piece.placement.turn.abs() > steepest_ledge { continue }
    for ledge in piece.kind.ledges() {
      ends = piece.placement.apply([ledge.from, ledge.to])
      layout.ledges.push(Ledge { edge: Edge { from: ends[0], to: ends[1] }, layer })
    }
  }

  for layer in 0..pieces.size { layout.depths.push(layout.depth_of(layer)) }
  layout
}

// Whether the piece at this layer is where it belongs.
pub fn Layout.is_at_home(self, layer: Size) -> Bool {
  is_at_home_alone(@pieces[layer].kind.home, @bounds[layer]) or @bearer_of(layer) is not none
}

// The same for a piece that isn't in the room, if it were put in front of all the rest.
pub fn Layout.would_be_at_home(self, piece: Piece) -> Bool {
  shapes = piece.shapes()
  if is_at_home_alone(piece.kind.home, bounds_of(shapes)) { return true }
  if piece.kind.home != :surface { return false }
  foot = foot_of(shapes)
  @ledges.any(ledge => @bears(ledge, foot, ledge.layer + 1, @pieces.size))
}

// Whether a piece with these bounds is where it belongs, with no other piece to hold it up.
fn is_at_home_alone(home: Home, bounds: Bounds) -> Bool {
  match home {
    :floor | :surface => bounds.bottom >= floor_line
    :wall => bounds.bottom <= floor_line + wall_overhang
    :ceiling => bounds.top <= touching_gap
    :underfoot => bounds.top >= floor_line - rug_climb
  }
}

// The backmost piece that the one at this layer is drawn over, although it stands nearer.
pub fn Layout.piece_cut_by(self, cutter: Size) -> Piece? {
  cutter_depth = try @depths[cutter]
  for behind in 0..cutter {
    if not is_nearer(@depths[behind] else continue, cutter_depth) { continue }

    // Either piece may be much the thinner or the smaller, so it's measured on both.
    if @overlaps(cutter, behind) or @overlaps(behind, cutter) { return @pieces[behind] }
  }

  none
}

// Whether more than a tenth of this layer's ink is where the other has a wash.
fn Layout.overlaps(self, layer: Size, other: Size) -> Bool {
  @ink[layer].count(point => @covers(other, point)) * 10 > @ink[layer].size
}

// Whether a third of the piece's ink is where two other pieces are too. Rugs don't count, since
// everything stands on those.
pub fn Layout.is_in_heap(self, layer: Size) -> Bool {
  ink = @ink[layer]

  var cover_counts = List.filled(ink.size, 0)
  for other, piece in @pieces {
    if other == layer or piece.kind.home == :underfoot { continue }
    for index, point in ink {
      if @covers(other, point) { cover_counts[index] += 1 }
    }
  }

  cover_counts.count(count => count >= 2) * 3 > ink.size
}

// The points of a piece's ink that are in the picture, and that no piece in front covers.
pub fn Layout.visible_ink(self, layer: Size) -> List<Point> {
  @ink[layer].filter(
    point => room_bounds.has(point) and not @any_covers(layer + 1, @pieces.size, point)
  )
}

// Whether any of the layers from `first` up to `end` has a wash at the point.
fn Layout.any_covers(self, first: Int, end: Int, point: Point) -> Bool {
  for layer in first..end {
    if @covers(layer, point) { return true }
  }

  false
}

// Whether the piece at this layer has a wash at the point.
fn Layout.covers(self, layer: Size, point: Point) -> Bool {
  @bounds[layer].has(point) and @drawn[layer].any(shape => shape.covers(point))
}

// A thing is as near as what it stands on. Anything else that's off the floor, and isn't a wall
// piece or a rug, could be at any depth.
fn Layout.depth_of(self, layer: Size) -> Depth? {
  if @bearer_of(layer) is some(bearer) { return @depth_of(bearer) }

  bottom = @bounds[layer].bottom
  match @pieces[layer].kind.home {
    :wall => :on_wall
    :underfoot => :flat_on_floor
    :floor | :surface if bottom >= floor_line => :standing(bottom)
    else => none
  }
}

// The layer of the piece that this one stands on, if it's a thing that can stand on furniture. Of
// several, it's the closest in the stack, looking behind the thing first.
fn Layout.bearer_of(self, layer: Size) -> Size? {
  if @pieces[layer].kind.home != :surface { return none }
  foot = foot_of(@drawn[layer])
  @ledges
    .filter(ledge => @bears(ledge, foot, min(layer, ledge.layer) + 1, max(layer, ledge.layer)))
    .min_by(ledge => (ledge.layer > layer, (ledge.layer - layer).abs()))?.layer
}

// The middle of a thing's sole, at its lowest.
fn foot_of(shapes: [Shape]) -> Point {
  bottom = bounds_of(shapes).bottom
  sole = shapes.flat_map(shape => shape.points.filter(point => point.y >= bottom - sole_height))
  Point { x: Bounds.around(sole).middle().x, y: bottom }
}

// Whether the ledge bears a foot, when the layers from `first` up to `end` lie between the two. Its
// piece has to reach lower than the foot, or two piles could bear each other.
fn Layout.bears(self, ledge: Ledge, foot: Point, first: Int, end: Int) -> Bool {
  spot = ledge.edge.nearest_to(foot)
  @bounds[ledge.layer].bottom > foot.y
    and spot.is_within(touching_gap, foot)
    and not @any_covers(first, end, Point { ..spot, y: spot.y + under_ledge })
}
