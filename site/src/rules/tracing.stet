// The rule for what counts as tracing the elephant.
import ./direction { heads_the_same_way, is_parallel, is_part_of_a_line, runs_along }
import ./geometry { Mark, Point, lies_on, room_bounds }
import ./shape { Shape, is_visible }

// An edge may stray this far from the outline, which is 6 pixels of a full-sized picture.
pub const reach = 60

// A stretch is checked at several marks. One may be missed, so that a lamp's pole can cross it.
pub const marks_per_stretch = 6
pub const marks_needed = 5

pub data Stretch { marks: List<Mark> } where marks.size == marks_per_stretch

pub fn Stretch.passes(self, point: Point) -> Bool {
  @marks.any(mark => mark.at.is_within(reach, point))
}

// Whether this edge of `picture[layer]` passes the mark in position and direction, in plain view.
pub fn follows(picture: [Shape], layer: Size, index: Int, mark: Mark) -> Bool {
  edge = picture[layer].edge(index)
  if not is_parallel(mark, edge) { return false }
  nearest = edge.nearest_to(mark.at)
  nearest.is_within(reach, mark.at)
    and runs_along(picture[layer], index, mark)
    and is_visible(picture, layer, nearest)
}

pub fn is_followed(mark: Mark, picture: [Shape]) -> Bool {
  claim result == any layer in 0..picture.size {
    any index in 0..picture[layer].edge_count() { follows(picture, layer, index, mark) }
  }

  for layer, shape in picture {
    if not shape.bounds.has(mark.at, margin: reach) { continue }
    for index in 0..shape.edge_count() {
      if follows(picture, layer, index, mark) { return true }
    }
  }

  false
}

pub fn Stretch.is_traced(self, picture: [Shape]) -> Bool {
  // Five marks are enough and one may be missed, so there are six.
  claim result == (@marks.count(mark => is_followed(mark, picture)) >= 5)
  claim result == (@marks.count(mark => not is_followed(mark, picture)) <= 1)

  @marks.count(mark => is_followed(mark, picture)) >= marks_needed
}

// The numbers of the stretches that are traced, in order. The first stretch is number 1.
pub fn credited(stretches: [Stretch], picture: [Shape]) -> List<Int> {
  claim every number in result { 1 <= number <= stretches.size }
  claim every index in 0..stretches.size {
    result.has(index + 1) == stretches[index].is_traced(picture)
  }

  // No stretch is credited twice, so the score can't be more than the whole elephant.
  claim every later in 0..result.size {
    every earlier in 0..later { result[earlier] < result[later] }
  }

  claim result.size <= stretches.size
  claim result.size == stretches.count(stretch => stretch.is_traced(picture))

  var numbers = List<Int>()
  for index, stretch in stretches {
    if stretch.is_traced(picture) { numbers.push(index + 1) }
  }

  numbers
}

// The rule again, in plain numbers and with none of the code's limits or arithmetic.
spec fn agrees(picture: [Shape], layer: Size, index: Int, mark: Mark) -> Bool {
  edge = picture[layer].edge(index)
  if not heads_the_same_way(edge, mark) { return false }

  ink = edge.nearest_to(mark.at)
  (gap_x, gap_y) = (ink.x - mark.at.x, ink.y - mark.at.y)
  lies_on(ink, edge)
    and gap_x * gap_x + gap_y * gap_y <= 60 * 60
    and is_part_of_a_line(picture[layer], index, mark)
    and 0 <= ink.x <= 9600
    and 0 <= ink.y <= 6400
    and every nearer in layer + 1..picture.size { not picture[nearer].covers(ink) }
}

// With the claim on `is_followed`, this is the whole promise. No credit comes from nothing, from a
// dot or a corner, or from ink that's far off, runs another way or is out of sight. Nor is any
// other ink refused.
pub proof fn exactly_agreeing_edges_follow(picture: [Shape], layer: Size, index: Int, mark: Mark) {
  require layer < picture.size, 0 <= index < picture[layer].edge_count()
  claim follows(picture, layer, index, mark) == agrees(picture, layer, index, mark)
}
