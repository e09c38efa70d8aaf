// The rule for what counts as tracing the elephant.
import ./geometry { Edge, Point }
import ./shape { Shape, is_visible }

// An edge may stray this far from the outline, which is 8 pixels of a full-sized picture.
pub const reach = 80

// An edge may lean this far from the outline, as a slope in percent. It's about 25 degrees.
const most_slope = 47

// A stretch is checked at several marks. One may be missed, so that a lamp's pole can cross it.
pub const marks_per_stretch = 6
pub const marks_needed = 5

// A place on the outline, and the way that the outline runs there.
pub data Mark { at: Point, heading: Point }

pub data Stretch { marks: List<Mark> }

// It doesn't matter which way along the outline the edge was drawn.
pub fn Mark.is_parallel_to(self, edge: Edge) -> Bool {
  // An edge that crosses the outline more than it runs along it never counts.
  claim if result {
    @heading.cross(edge.heading()).abs() < @heading.dot(edge.heading()).abs()
  }

  along = @heading.dot(edge.heading()).abs()
  across = @heading.cross(edge.heading()).abs()
  along > 0 and across * 100 <= along * most_slope
}

// Whether this edge of `picture[layer]` passes the mark in position and direction, in plain view.
pub fn Mark.is_followed_by(self, edge: Edge, picture: [Shape], layer: Size) -> Bool {
  if not @is_parallel_to(edge) { return false }
  nearest = edge.nearest_to(@at)
  nearest.is_within(reach, @at) and is_visible(picture, layer, nearest)
}

pub fn Mark.is_traced(self, picture: [Shape]) -> Bool {
  claim result == any layer in 0..picture.size {
    any index in 0..picture[layer].edge_count() {
      @is_followed_by(picture[layer].edge(index), picture, layer)
    }
  }

  for layer, shape in picture {
    if not shape.bounds.has(@at, margin: reach) { continue }
    for index in 0..shape.edge_count() {
      if @is_followed_by(shape.edge(index), picture, layer) { return true }
    }
  }

  false
}

pub fn Stretch.is_traced(self, picture: [Shape]) -> Bool {
  @marks.count(mark => mark.is_traced(picture)) >= marks_needed
}

// The numbers of the stretches that are traced, in order. The first stretch is number 1.
pub fn credited(stretches: [Stretch], picture: [Shape]) -> List<Int> {
  claim every number in result { 1 <= number <= stretches.size }
  claim every index in 0..stretches.size {
    result.has(index + 1) == stretches[index].is_traced(picture)
  }

  // No stretch is credited twice, so the score can't be more than the whole elephant.
  claim every later in 0..result.size {
    every earlier in 0..later { result[earlier] < result[later] }
  }

  claim result.size <= stretches.size

  var numbers = List<Int>()
  for index, stretch in stretches {
    if stretch.is_traced(picture) { numbers.push(index + 1) }
  }

  numbers
}

// No credit comes from nothing, or from ink that's under a wash.
pub proof fn needs_ink_in_view(mark: Mark, picture: [Shape]) {
  claim if picture.is_empty() { not mark.is_traced(picture) }
  claim if mark.is_traced(picture) {
    any layer in 0..picture.size {
      any index in 0..picture[layer].edge_count() {
        ink = picture[layer].edge(index).nearest_to(mark.at)
        (ink.x - mark.at.x).abs() <= 80
          and (ink.y - mark.at.y).abs() <= 80
          and every nearer in layer + 1..picture.size { not picture[nearer].covers(ink) }
      }
    }
  }
}
