// The part of the tracing rule that asks whether ink runs the outline's way, and for long enough.
import ./geometry { Edge, Mark }
import ./shape { Shape }

// An edge may lean this far from the outline, as a slope in percent. It's about 20 degrees.
const most_slope = 36

// A line has to keep to the outline's direction for 5 pixels, which a dot or a corner doesn't.
const shortest_run = 50

// A run is measured in whole millionths of a pixel, so its edges add up the same in any order.
const millionths_per_unit = 100_000

// It doesn't matter which way along the outline the edge was drawn.
pub fn is_parallel(mark: Mark, edge: Edge) -> Bool {
  // An edge that crosses the outline more than it runs along it never counts.
  claim if result {
    mark.heading.cross(edge.heading()).abs() < mark.heading.dot(edge.heading()).abs()
  }

  along = mark.heading.dot(edge.heading()).abs()
  across = mark.heading.cross(edge.heading()).abs()
  along > 0 and across * 100 <= along * most_slope
}

// Whether this edge of the shape runs the mark's way, and the stroke does so for long enough.
pub fn runs_along(shape: Shape, index: Int, mark: Mark) -> Bool {
  require 0 <= index < shape.edge_count()
  claim result == (is_parallel(mark, shape.edge(index)) and is_part_of_a_line(shape, index, mark))

  if not is_parallel(mark, shape.edge(index)) { return false }

  // The run grows at either end, until it's long enough or can't.
  var first = index, end = index + 1, length = share_of_run(shape.edge(index))
  while length < shortest_run * millionths_per_unit {
    invariant first <= index < end and is_run(shape, first, end, mark)
    invariant length == millionths_along(shape, first, end)

    if end - first == shape.edge_count() {
      proof no_run_is_longer_than_a_lap(shape, index, first, mark)
      return false
    }

    if share_at(shape, end, mark) is some(more) {
      proof lengths_add_up(shape, first, end, end + 1)
      length += more
      end += 1
    } else if share_at(shape, first - 1, mark) is some(more) {
      proof lengths_add_up(shape, first - 1, first, end)
      length += more
      first -= 1
    } else {
      proof no_run_gets_past_a_break(shape, index, first, end, mark)
      return false
    }
  }

  true
}

// What the edge at this place adds to a run, or none if the run ends there. Where a stroke repeats
// a point, as a rounded one may, the edge has no direction and breaks nothing.
fn share_at(shape: Shape, place: Int, mark: Mark) -> Int? {
  require shape.edge_count() > 0
  claim (result is none) == not is_run(shape, place, place + 1, mark)
  claim if result is some(share) { share == millionths_along(shape, place, place + 1) }

  if not (0 <= place < shape.edge_count() or shape.is_closed()) { return none }
  edge = shape.edge(place.floor_mod(shape.edge_count()))
  if edge.from != edge.to and not is_parallel(mark, edge) { return none }
  share_of_run(edge)
}

// An edge's length, rounded down, up to all that a run needs.
fn share_of_run(edge: Edge) -> Int {
  claim result == millionths(edge)

  squared = min(edge.heading().dot(edge.heading()), shortest_run * shortest_run)
  (squared * millionths_per_unit * millionths_per_unit).isqrt()
}

// The rule again, in plain numbers and with none of the code's limits or arithmetic.
pub spec fn heads_the_same_way(edge: Edge, mark: Mark) -> Bool {
  (run_x, run_y) = (edge.to.x - edge.from.x, edge.to.y - edge.from.y)
  along = mark.heading.x * run_x + mark.heading.y * run_y
  across = mark.heading.x * run_y - mark.heading.y * run_x
  along != 0 and across.abs() * 100 <= along.abs() * 36
}

// Whether some run of the stroke takes in this edge, and is at least 5 pixels long.
pub spec fn is_part_of_a_line(shape: Shape, index: Int, mark: Mark) -> Bool {
  any first in index - shape.edge_count()..=index {
    any end in index + 1..=index + shape.edge_count() {
      is_run(shape, first, end, mark) and millionths_along(shape, first, end) >= 5_000_000
    }
  }
}

// Whether the edges from `first` up to `end` keep to the mark's direction. Only a closed stroke's
// numbers may go round its join, and no edge comes twice.
spec fn is_run(shape: Shape, first: Int, end: Int, mark: Mark) -> Bool {
  count = shape.edge_count()
  end - first <= count
    and (shape.points[0] == shape.points[count] or (0 <= first and end <= count))
    and every place in first..end {
      edge = edge_round(shape, place)
      edge.from == edge.to or heads_the_same_way(edge, mark)
    }
}

// The length of those edges, each rounded down to a millionth of a pixel. One that's over 5 pixels
// counts as 5, which is enough by itself.
spec fn millionths_along(shape: Shape, first: Int, end: Int) -> Int {
  range_list(first, end).sum(place => millionths(edge_round(shape, place)))
}

spec fn millionths(edge: Edge) -> Int {
  (run_x, run_y) = (edge.to.x - edge.from.x, edge.to.y - edge.from.y)
  (min(run_x * run_x + run_y * run_y, 50 * 50) * 100_000 * 100_000).isqrt()
}

spec fn edge_round(shape: Shape, place: Int) -> Edge {
  shape.edge(place.floor_mod(shape.edge_count()))
}

proof fn lengths_add_up(shape: Shape, first: Int, middle: Int, end: Int) {
  require shape.edge_count() > 0, first <= middle <= end
  claim millionths_along(shape, first, end)
    == millionths_along(shape, first, middle) + millionths_along(shape, middle, end)
  claim millionths_along(shape, first, middle) >= 0 and millionths_along(shape, middle, end) >= 0
}

// Once round a stroke is the same length, wherever it starts.
proof fn laps_are_equal(shape: Shape, first: Int, later: Int) {
  require shape.edge_count() > 0, first <= later

  spec count = shape.edge_count()
  claim millionths_along(shape, first, first + count)
    == millionths_along(shape, later, later + count)

  if first < later {
    laps_are_equal(shape, first + 1, later)
    lengths_add_up(shape, first, first + 1, first + count + 1)
    lengths_add_up(shape, first, first + count, first + count + 1)
    prove (first + count).floor_mod(count) == first.floor_mod(count)
  }
}

proof fn no_run_is_longer_than_a_lap(shape: Shape, index: Int, start: Int, mark: Mark) {
  require 0 <= index < shape.edge_count()
  require millionths_along(shape, start, start + shape.edge_count()) < 5_000_000
  claim not is_part_of_a_line(shape, index, mark)

  spec count = shape.edge_count()
  prove every first in index - count..=index {
    every end in index + 1..=index + count {
      if end - first <= count { millionths_along(shape, first, end) < 5_000_000 }
    }
  } by {
    laps_are_equal(shape, min(first, start), max(first, start))
    lengths_add_up(shape, first, end, first + count)
  }
}

proof fn no_run_gets_past_a_break(shape: Shape, index: Int, from: Int, to: Int, mark: Mark) {
  require 0 <= index < shape.edge_count(), from <= index < to
  require not is_run(shape, from - 1, from, mark), not is_run(shape, to, to + 1, mark)
  require millionths_along(shape, from, to) < 5_000_000
  claim not is_part_of_a_line(shape, index, mark)

  prove every first in index - shape.edge_count()..=index {
    every end in index + 1..=index + shape.edge_count() {
      if is_run(shape, first, end, mark) { millionths_along(shape, first, end) < 5_000_000 }
    }
  } by {
    // A run that took in either break wouldn't be one.
    prove from <= first and end <= to
    lengths_add_up(shape, from, first, to)
    lengths_add_up(shape, first, end, to)
  }
}
