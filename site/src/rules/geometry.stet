// Points, edges and bounds. They're whole numbers, so that what is scored is exactly what is drawn.

// The room is measured from its top left corner, in tenths of a pixel of a full-sized picture.
pub const room_width = 9600
pub const room_height = 6400
pub const room_bounds = Bounds { left: 0, top: 0, right: room_width, bottom: room_height }

// How far down the picture the wall meets the floor.
pub const floor_line = 4400

pub fn rounded(number: F64) -> Int { number.round().to_int_clamped() }

pub data Point { x: Int, y: Int }

pub fn Point.plus(self, other: Point) -> Point { Point { x: @x + other.x, y: @y + other.y } }
pub fn Point.minus(self, other: Point) -> Point { Point { x: @x - other.x, y: @y - other.y } }
pub fn Point.times(self, factor: Int) -> Point { Point { x: @x * factor, y: @y * factor } }
pub fn Point.dot(self, other: Point) -> Int { @x * other.x + @y * other.y }
pub fn Point.cross(self, other: Point) -> Int { @x * other.y - @y * other.x }
pub fn Point.length(self) -> F64 { F64(@dot(self)).sqrt() }

// How far clockwise this heading has to turn to become the other, from -180 to 180.
pub fn Point.degrees_to(self, other: Point) -> F64 {
  F64(@cross(other)).atan2(F64(@dot(other))).to_degrees()
}

// A step of this length, square to the left of someone who's heading this way.
pub fn Point.to_the_left(self, distance: F64) -> Point {
  scale = distance / @length()
  Point { x: rounded(F64(@y) * scale), y: rounded(F64(-@x) * scale) }
}

pub fn Point.is_within(self, distance: Int, other: Point) -> Bool {
  spec across = @x - other.x
  spec down = @y - other.y
  claim result == (distance >= 0 and across * across + down * down <= distance * distance)
  claim if result { across.abs() <= distance and down.abs() <= distance }

  gap = @minus(other)
  gap.x.abs() <= distance and gap.y.abs() <= distance and gap.dot(gap) <= distance * distance
}

pub data Edge { from: Point, to: Point }

pub fn Edge.heading(self) -> Point { @to.minus(@from) }

// Whether the point is on the edge, give or take a rounding of one unit each way.
pub spec fn lies_on(point: Point, edge: Edge) -> Bool {
  (from, to) = (edge.from, edge.to)
  (across, down) = (to.x - from.x, to.y - from.y)
  min(from.x, to.x) <= point.x <= max(from.x, to.x)
    and min(from.y, to.y) <= point.y <= max(from.y, to.y)
    and (across * (point.y - from.y) - down * (point.x - from.x)).abs() <= across.abs() + down.abs()
}

// The point that lies `part` out of `whole` of the way along the edge.
pub fn Edge.point_at(self, part: Int, whole: Int) -> Point {
  require 0 <= part <= whole and whole > 0
  claim min(@from.x, @to.x) <= result.x <= max(@from.x, @to.x)
  claim min(@from.y, @to.y) <= result.y <= max(@from.y, @to.y)
  claim lies_on(result, self)

  heading = @heading()
  proof rounding_stays_close(heading.x, heading.y, part, whole)
  Point { x: @from.x + heading.x * part / whole, y: @from.y + heading.y * part / whole }
}

proof fn rounding_stays_close(across: Int, down: Int, part: Int, whole: Int) {
  require whole > 0

  spec x = across * part / whole
  spec y = down * part / whole
  claim (across * y - down * x).abs() <= across.abs() + down.abs()

  spec lost_x = across * part - x * whole
  spec lost_y = down * part - y * whole

  // The point is off the line only by what the two divisions lose, and each loses less than
  // `whole`.
  prove (across * y - down * x) * whole == down * lost_x - across * lost_y
  prove (down * lost_x).abs() <= down.abs() * whole
  prove (across * lost_y).abs() <= across.abs() * whole
}

pub fn Edge.nearest_to(self, point: Point) -> Point {
  claim lies_on(result, self)

  heading = @heading()
  whole = heading.dot(heading)
  if whole <= 0 { return @from }
  @point_at(point.minus(@from).dot(heading).clamp(0, whole), whole)
}

// Whether the edge crosses a ray that leaves `point` to the right.
pub fn Edge.passes_right_of(self, point: Point) -> Bool {
  if (@from.y > point.y) == (@to.y > point.y) { return false }
  (@heading().cross(point.minus(@from)) > 0) == (@to.y > @from.y)
}

pub data Bounds { left: Int, top: Int, right: Int, bottom: Int }

pub fn Bounds.around(points: [Point]) -> Bounds {
  claim every point in points { result.has(point) }

  // Each side touches a point.
  claim points.is_empty() or any point in points { point.x == result.left }
  claim points.is_empty() or any point in points { point.x == result.right }
  claim points.is_empty() or any point in points { point.y == result.top }
  claim points.is_empty() or any point in points { point.y == result.bottom }

  first = points.first() else Point { x: 0, y: 0 }
  var bounds = Bounds { left: first.x, top: first.y, right: first.x, bottom: first.y }
  for point in points {
    bounds.left = min(bounds.left, point.x)
    bounds.top = min(bounds.top, point.y)
    bounds.right = max(bounds.right, point.x)
    bounds.bottom = max(bounds.bottom, point.y)
  }

  bounds
}

pub fn Bounds.width(self) -> Int { @right - @left }
pub fn Bounds.height(self) -> Int { @bottom - @top }
pub fn Bounds.middle(self) -> Point { Point { x: (@left + @right) / 2, y: (@top + @bottom) / 2 } }

// Whether the point is inside, or no more than `margin` outside.
pub fn Bounds.has(self, point: Point, margin: Int = 0) -> Bool {
  @left - margin <= point.x <= @right + margin and @top - margin <= point.y <= @bottom + margin
}

pub fn length_of(stroke: [Point]) -> F64 {
  var length = 0.0
  for index in 1..stroke.size { length += stroke[index].minus(stroke[index - 1]).length() }
  length
}

// A place on a stroke, and the way that the stroke runs there.
pub data Mark { at: Point, heading: Point }

// Cuts a stroke into `count` equal lengths, and marks the middle of each.
pub fn marks_along(stroke: [Point], count: Size) -> List<Mark> {
  spacing = length_of(stroke) / F64(count)

  var marks = List<Mark>(), walked = 0.0
  for index in 1..stroke.size {
    edge = Edge { from: stroke[index - 1], to: stroke[index] }
    length = edge.heading().length()
    while marks.size < count {
      ahead = (F64(marks.size) + 0.5) * spacing - walked
      if ahead >= length { break }
      marks.push(Mark {
        at: edge.point_at(rounded(ahead), rounded(length)),
        heading: edge.heading(),
      })
    }

    walked += length
  }

  marks
}
