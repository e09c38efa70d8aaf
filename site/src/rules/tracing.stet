// The rule for what counts as tracing the elephant.
import ./geometry { Edge, Mark, Point, lies_on, room_bounds }
import ./shape { Shape, is_visible }

// An edge may stray this far from the outline, which is 6 pixels of a full-sized picture.
pub const reach = 60

// An edge may lean this far from the outline, as a slope in percent. It's about 20 degrees.
const most_slope = 36

// A stretch is checked at several marks. One may be missed, so that a lamp's pole can cross it.
pub const marks_per_stretch = 6
pub const marks_needed = 5

pub data Stretch { marks: List<Mark> } where marks.size == marks_per_stretch

pub fn Stretch.passes(self, point: Point) -> Bool {
  @marks.any(mark => mark.at.is_within(reach, point))
}

// It doesn't matter which way along the outline the edge was drawn.
pub fn is_parallel(mark: Mark, edge: Edge) -> Bool {
  // An edge that crosses the outline more than it runs along it never counts.
  claim if result {
    mark.heading.cross(edge.heading()).abs() < mark.heading.dot(edge.heading()).abs()
  }

  along = mark.heading.dot(edge.heading()).abs()
  across = mark.heading.cross(edge.heading()).abs()
  along > 0 and across * 100 <= along * most_slope
}

// Whether this edge of `picture[layer]` passes the mark in position and direction, in plain view.
pub fn follows(edge: Edge, mark: Mark, picture: [Shape], layer: Size) -> Bool {
  if not is_parallel(mark, edge) { return false }
  nearest = edge.nearest_to(mark.at)
  nearest.is_within(reach, mark.at) and is_visible(picture, layer, nearest)
}

pub fn is_followed(mark: Mark, picture: [Shape]) -> Bool {
  claim result == any layer in 0..picture.size {
    any index in 0..picture[layer].edge_count() {
      follows(picture[layer].edge(index), mark, picture, layer)
    }
  }

  for layer, shape in picture {
    if not shape.bounds.has(mark.at, margin: reach) { continue }
    for index in 0..shape.edge_count() {
      if follows(shape.edge(index), mark, picture, layer) { return true }
    }
  }

  false
}

pub fn Stretch.is_traced(self, picture: [Shape]) -> Bool {
  // Five marks are enough and one may be missed, so there are six.
  claim result == (@marks.count(mark => is_followed(mark, picture)) >= 5)
  claim result == (@marks.count(mark => not is_followed(mark, picture)) <= 1)

  @marks.count(mark => is_followed(mark, picture)) >= marks_needed
}

// The numbers of the stretches that are traced, in order. The first stretch is number 1.
pub fn credited(stretches: [Stretch], picture: [Shape]) -> List<Int> {
  claim every number in result { 1 <= number <= stretches.size }
  claim every index in 0..stretches.size {
    result.has(index + 1) == stretches[index].is_traced(picture)
  }

  // No stretch is credited twice, so the score can't be more than the whole elephant.
  claim every later in 0..result.size {
    every earlier in 0..later { result[earlier] < result[later] }
  }

  claim result.size <= stretches.size
  claim result.size == stretches.count(stretch => stretch.is_traced(picture))

  var numbers = List<Int>()
  for index, stretch in stretches {
    if stretch.is_traced(picture) { numbers.push(index + 1) }
  }

  numbers
}

// No credit comes from nothing, from a dot or a corner, or from ink that's far off, runs another
// way or is out of sight.
pub proof fn only_agreeing_ink_counts(mark: Mark, picture: [Shape]) {
  claim if is_followed(mark, picture) {
    any layer in 0..picture.size {
      any index in 0..picture[layer].edge_count() {
        edge = picture[layer].edge(index)
        ink = edge.nearest_to(mark.at)
        gap = ink.minus(mark.at)
        gap.dot(gap) <= 60 * 60
          and mark.heading.dot(edge.heading()) != 0
          and mark.heading.cross(edge.heading()).abs() * 100
            <= mark.heading.dot(edge.heading()).abs() * 36
          and is_part_of_a_line(picture[layer], index, mark)
          and room_bounds.has(ink)
          and every nearer in layer + 1..picture.size { not picture[nearer].covers(ink) }
      }
    }
  }
}

// The rule again, in plain numbers and with none of the code's limits or arithmetic.
spec fn agrees(picture: [Shape], layer: Size, index: Int, mark: Mark) -> Bool {
  edge = picture[layer].edge(index)
  if not heads_the_same_way(edge, mark) { return false }

  ink = edge.nearest_to(mark.at)
  (gap_x, gap_y) = (ink.x - mark.at.x, ink.y - mark.at.y)
  lies_on(ink, edge)
    and gap_x * gap_x + gap_y * gap_y <= 60 * 60
    and is_part_of_a_line(picture[layer], index, mark)
    and 0 <= ink.x <= 9600
    and 0 <= ink.y <= 6400
    and every nearer in layer + 1..picture.size { not picture[nearer].covers(ink) }
}

spec fn heads_the_same_way(edge: Edge, mark: Mark) -> Bool {
  (run_x, run_y) = (edge.to.x - edge.from.x, edge.to.y - edge.from.y)
  along = mark.heading.x * run_x + mark.heading.y * run_y
  across = mark.heading.x * run_y - mark.heading.y * run_x
  along != 0 and across.abs() * 100 <= along.abs() * 36
}

// Whether some run of the stroke takes in this edge, and is at least 5 pixels long.
spec fn is_part_of_a_line(shape: Shape, index: Int, mark: Mark) -> Bool {
  any first in index - shape.edge_count()..=index {
    any end in index + 1..=index + shape.edge_count() {
      is_run(shape, first, end, mark) and millionths_along(shape, first, end) >= 5_000_000
    }
  }
}

// Whether the edges from `first` up to `end` keep to the mark's direction. Only a closed stroke's
// numbers may go round its join, and no edge comes twice.
spec fn is_run(shape: Shape, first: Int, end: Int, mark: Mark) -> Bool {
  count = shape.edge_count()
  end - first <= count
    and (shape.points[0] == shape.points[count] or (0 <= first and end <= count))
    and every place in first..end {
      edge = edge_round(shape, place)
      edge.from == edge.to or heads_the_same_way(edge, mark)
    }
}

// The length of those edges, each rounded down to a millionth of a pixel.
spec fn millionths_along(shape: Shape, first: Int, end: Int) -> Int {
  range_list(first, end).sum(place => millionths(edge_round(shape, place)))
}

spec fn millionths(edge: Edge) -> Int {
  (run_x, run_y) = (edge.to.x - edge.from.x, edge.to.y - edge.from.y)
  ((run_x * run_x + run_y * run_y) * 100_000 * 100_000).isqrt()
}

spec fn edge_round(shape: Shape, place: Int) -> Edge {
  shape.edge(place.floor_mod(shape.edge_count()))
}

// A rule that was too strict would pass the claim above, but not this one.
pub proof fn exactly_agreeing_edges_follow(picture: [Shape], layer: Size, index: Int, mark: Mark) {
  require layer < picture.size, 0 <= index < picture[layer].edge_count()
  claim follows(picture[layer].edge(index), mark, picture, layer)
    == agrees(picture, layer, index, mark)
}
