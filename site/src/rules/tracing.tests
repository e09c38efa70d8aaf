import ./furniture { Kind }
import ./geometry { rounded }
import ./placement { Placement }
import ./shape { Shape, Tone }

fn polyline(tone: Tone, corners: [(Int, Int)]) -> Shape {
  Shape(tone, corners.map(((x, y)) => Point { x, y }))
}

fn line(from: (Int, Int), to: (Int, Int)) -> Shape { polyline(:line, [from, to]) }

fn block(tone: Tone, left: Int, top: Int, right: Int, bottom: Int) -> Shape {
  polyline(tone, [(left, top), (right, top), (right, bottom), (left, bottom), (left, top)])
}

// A level stretch that's 600 long, with a mark in the middle of each hundred.
fn level_stretch(left: Int, y: Int) -> Stretch {
  Stretch {
    marks: List.filled_by(marks_per_stretch, step => Mark {
      at: Point { x: left + 50 + step * 100, y },
      heading: Point { x: 100, y: 0 },
    }),
  }
}

// Stretch 1 runs from x = 1000 to 1600, and stretch 2 goes on to 2200.
fn score(picture: [Shape]) -> List<Int> {
  credited([level_stretch(1000, 1000), level_stretch(1600, 1000)], picture)
}

const along_both = line((1000, 1000), (2200, 1000))

test "an edge counts for the stretches that it runs along, in either direction" {
  expect score([]) == []
  expect score([along_both]) == [1, 2]
  expect score([line((2200, 1000), (1600, 1000))]) == [2]
}

test "an edge may be 6 pixels off the outline, and no more" {
  side = each(-1, 1)
  expect score([line((1000, 1000 + side * 60), (2200, 1000 + side * 60))]) == [1, 2]
  expect score([line((1000, 1000 + side * 61), (2200, 1000 + side * 61))]) == []
}

test "hatching counts only if it runs the outline's way" {
  (rise, expected) = each((36, 2), (-36, 2), (37, 0), (-37, 0), (5000, 0))
  hatching = List.filled_by(12, step => {
    line((950 + step * 100, 1000 - rise), (1150 + step * 100, 1000 + rise))
  })

  expect score(hatching).size == expected
}

test "an edge of no length has no direction, and traces nothing" {
  expect score(
    List.filled_by(12, step => line((1050 + step * 100, 1000), (1050 + step * 100, 1000)))
  ) == []
}

test "an edge stops counting where a nearer shape covers it" {
  cover = block(:wood, 900, 500, 1600, 1500)
  expect score([along_both, cover]) == [2]
  expect score([cover, along_both]) == [1, 2]
  expect score([along_both, block(:line, 900, 500, 1600, 1500)]) == [1, 2]
}

test "an edge shows through a gap in the shape that's in front of it" {
  arch = polyline(:wood, [
    (900, 1500), (900, 500), (2300, 500), (2300, 1500), (1600, 1500),
    (1600, 700), (1000, 700), (1000, 1500), (900, 1500),
  ])
  expect score([along_both, arch]) == [1]
}

test "one mark of a stretch may be covered, but not two" {
  expect score([along_both, block(:wood, 1200, 500, 1300, 1500)]) == [1, 2]
  expect score([along_both, block(:wood, 1200, 500, 1400, 1500)]) == [2]
}

test "an edge outside the picture can't be seen" {
  expect credited([level_stretch(1000, 20)], [line((1000, 0), (1600, 0))]) == [1]
  expect credited([level_stretch(1000, 20)], [line((1000, -1), (1600, -1))]) == []
}

test "a stretch is credited once, however many edges follow it" {
  short = line((1000, 1010), (1600, 1010))
  expect score([short, short, block(:wood, 1000, 1040, 1600, 2000), short]) == [1]
}

test "two objects can share a stretch, but one half drawn twice isn't enough" {
  left = line((1000, 1000), (1260, 1000))
  expect score([left, line((1340, 1000), (1560, 1000))]) == [1]
  expect score([left, left]) == []
}

// Whether a level mark at (1000, 1000) is followed by strokes whose corners are measured from it.
fn is_followed_by(strokes: [List<(Int, Int)>]) -> Bool {
  picture = strokes.map(corners => polyline(:line, corners.map(((x, y)) => (1000 + x, 1000 + y))))
  is_followed(level_stretch(950, 1000).marks[0], picture)
}

test "a run has to be 5 pixels long, measured along the stroke" {
  expect is_followed_by([[(0, 0), (50, 0)]]) and not is_followed_by([[(0, 0), (49, 0)]])
  expect is_followed_by([[(0, 0), (48, 14)]]) and not is_followed_by([[(0, 0), (48, 13)]])
  expect is_followed_by([[(0, 0), (24, 7), (48, 0)]])
  expect is_followed_by([[(0, 0), (25, 0), (1, 7)]])
}

test "a run takes in any number of short edges, and a point that's repeated" {
  expect is_followed_by([List.filled_by(51, x => (x, 0))])
  expect not is_followed_by([List.filled_by(50, x => (x, 0))])
  expect is_followed_by([[(0, 0), (25, 0), (25, 0), (50, 0)]])
}

test "a run is broken by any edge that leaves the mark's direction" {
  expect is_followed_by([[(0, 0), (20, 0), (45, 9), (65, 9)]])
  expect not is_followed_by([[(0, 0), (20, 0), (45, 10), (65, 10)]])
  expect not is_followed_by([[(0, 0), (40, 0), (40, 1), (80, 1)]])
}

test "a run goes round the join of a closed stroke, but only once" {
  expect is_followed_by([[(0, 0), (25, 0), (0, 300), (-25, 0), (0, 0)]])
  expect not is_followed_by([[(0, 0), (25, 0), (0, 300), (-26, 0), (-1, 0)]])
  expect not is_followed_by([[(0, 0), (24, 0), (0, 0)]])
}

test "separate strokes never add up" {
  expect not is_followed_by([[(-40, 0), (0, 0)], [(0, 0), (40, 0)]])
}

test "the rest of a run may be further off, or covered" {
  expect is_followed_by([[(60, 0), (61, 0), (110, 0)]])

  mark = level_stretch(950, 1000).marks[0]
  stroke = polyline(:line, [(995, 1000), (1005, 1000), (1045, 1000)])
  expect is_followed(mark, [stroke, block(:wood, 1003, 500, 1500, 1500)])
}

// The dots of all the furniture, such as buttons, which are rings up to 4 pixels across as drawn.
const dots = Kind.all
  .flat_map(kind => kind.drawing())
  .filter(shape => shape.is_closed() and shape.bounds.width() <= 40 and shape.bounds.height() <= 40)

test "no dot follows an outline, however it's placed and whichever way that runs" (
  placement: Placement,
) {
  expect not dots.is_empty()
  for dot in dots {
    placed = Shape(dot.tone, placement.apply(dot.points))
    for degrees in 0..180 by 3 {
      angle = F64(degrees).to_radians()
      heading = Point { x: rounded(angle.cos() * 100.0), y: rounded(angle.sin() * 100.0) }
      expect not is_followed(Mark { at: placed.bounds.middle(), heading }, [placed])
    }
  }
}
