// The proofs about tracing take the geometry on trust, so these compare it with plainer versions.

type Coordinate = Int where 0 <= it <= 300
data Spot { x: Coordinate, y: Coordinate }

fn Spot.point(self) -> Point { Point { x: @x, y: @y } }

// Which side of the line from a to b the spot is on: above 0, below 0, or 0 if it's on the line.
fn side(a: Spot, b: Spot, spot: Spot) -> Int {
  (b.x - a.x) * (spot.y - a.y) - (b.y - a.y) * (spot.x - a.x)
}

test "a triangle covers what's on the same side of all its edges" (
  a: Spot,
  b: Spot,
  c: Spot,
  spot: Spot,
) {
  sides = [side(a, b, spot), side(b, c, spot), side(c, a, spot)]
  if sides.has(0) { return }
  corners = [a, b, c, a].map(corner => corner.point())
  expect Shape(:wood, corners).covers(spot.point())
    == (sides.all(it => it > 0) or sides.all(it => it < 0))
  expect not Shape(:line, corners).covers(spot.point())
}

test "the nearest point is as near as a walk along the edge gets" (
  from: Spot,
  to: Spot,
  spot: Spot,
) {
  var shortest = F64.max_value()
  for step in 0..=1000 {
    x = F64(from.x) + F64((to.x - from.x) * step) / 1000.0
    y = F64(from.y) + F64((to.y - from.y) * step) / 1000.0
    shortest = min(shortest, (x - F64(spot.x)).hypot(y - F64(spot.y)))
  }

  // The point is rounded by less than 1 each way, and the walk's steps are under a half.
  nearest = Edge { from: from.point(), to: to.point() }.nearest_to(spot.point())
  expect F64(nearest.x - spot.x).hypot(F64(nearest.y - spot.y)).is_near(shortest, 1.7)
}

// How many times the outline goes round the spot, from the angles that its edges sweep out.
fn windings(corners: [Point], spot: Point) -> Int {
  var degrees = 0.0
  for index in 1..corners.size {
    (from, to) = (corners[index - 1], corners[index])
    before = F64(from.y - spot.y).atan2(F64(from.x - spot.x)).to_degrees()
    swept = F64(to.y - spot.y).atan2(F64(to.x - spot.x)).to_degrees() - before
    degrees += swept - 360.0 * (swept / 360.0).round()
  }

  geometry.rounded(degrees / 360.0)
}

// With so few places for corners, outlines fold and cross, and a spot is often level with a corner.
type Peg = Int where 0 <= it <= 4

test "any outline covers what it goes round an odd number of times" (pegs: List<(Peg, Peg)>) {
  spots = (pegs + pegs[..min(pegs.size, 1)]).map(((x, y)) => Spot { x: 2 + x * 2, y: 2 + y * 2 })
  corners = spots.map(spot => spot.point())
  for x in 0..=12 {
    for y in 0..=12 {
      spot = Spot { x, y }
      if is_on_outline(spots, spot) { continue }
      expect Shape(:wood, corners).covers(spot.point())
        == (windings(corners, spot.point()) % 2 != 0)
    }
  }
}

fn is_on_outline(corners: [Spot], spot: Spot) -> Bool {
  for index in 1..corners.size {
    (a, b) = (corners[index - 1], corners[index])
    is_between = (a.x - spot.x) * (b.x - spot.x) + (a.y - spot.y) * (b.y - spot.y) <= 0
    if side(a, b, spot) == 0 and is_between { return true }
  }

  false
}
