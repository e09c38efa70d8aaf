// A shape is one stroke of the pen. A picture is a list of them, from the back to the front.
import ./geometry { Bounds, Edge, Point, room_bounds }

// A bare line covers nothing. Every other tone is a wash that covers whatever is behind it.
pub type Tone = line | paper | wood | leaf | rose | sky | gold

pub type Shape {
  pub readonly tone: Tone,
  pub readonly points: List<Point>,
  pub readonly bounds: Bounds,
}
  claim every point in @points { @bounds.has(point) }

pub fn Shape.new(tone: Tone, take points: List<Point>) -> Shape {
  bounds = Bounds.around(points)
  Shape { tone, points, bounds }
}

pub fn bounds_of(shapes: [Shape]) -> Bounds {
  Bounds.around(shapes.flat_map(shape => shape.points))
}

pub fn Shape.edge_count(self) -> Int { max(@points.size - 1, 0) }

pub fn Shape.edge(self, index: Int) -> Edge {
  Edge { from: @points[index], to: @points[index + 1] }
}

pub fn Shape.is_closed(self) -> Bool { @points.first() == @points.last() }

pub fn Shape.edges(self) -> List<Edge> { List.filled_by(@edge_count(), index => @edge(index)) }

// The edges that are scored are the lines between the points that are drawn, and all of them.
pub proof fn edges_join_the_points(tone: Tone, points: List<Point>) {
  spec shape = Shape(tone, points)
  claim shape.tone == tone and shape.points == points
  claim points.is_empty() or shape.edge_count() == points.size - 1
  claim every index in 0..shape.edge_count() {
    shape.edge(index).from == points[index] and shape.edge(index).to == points[index + 1]
  }
}

// A point is inside if a ray from it crosses the outline an odd number of times, which is how the
// page fills the shape too.
pub fn Shape.covers(self, point: Point) -> Bool {
  if @tone == :line or not @bounds.has(point) { return false }

  var crossings = 0
  for index in 0..@edge_count() {
    if @edge(index).passes_right_of(point) { crossings += 1 }
  }

  crossings % 2 == 1
}

pub fn Shape.passes_within(self, distance: Int, point: Point) -> Bool {
  if not @bounds.has(point, margin: distance) { return false }
  for index in 0..@edge_count() {
    if @edge(index).nearest_to(point).is_within(distance, point) { return true }
  }

  false
}

// Whether ink at this point of `picture[layer]` can be seen.
pub fn is_visible(picture: [Shape], layer: Size, point: Point) -> Bool {
  claim result
    == (room_bounds.has(point)
      and every nearer in layer + 1..picture.size { not picture[nearer].covers(point) })

  if not room_bounds.has(point) { return false }
  for nearer in layer + 1..picture.size {
    if picture[nearer].covers(point) { return false }
  }

  true
}
