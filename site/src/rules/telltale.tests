import ./example { parlor }
import ./geometry { Point, marks_along }
import ./pen
import ./placement { Placement }
import ./pose { Pose }

test "every traced stretch has telltale ink, and all of it lies on the furniture's own lines" {
  picture = parlor.picture()
  telltales = all_in(parlor)
  expect telltales.size == 42
  for telltale in telltales {
    expect not telltale.dashes.is_empty()
    for dash in telltale.dashes {
      // Cutting an edge rounds to a tenth of a pixel.
      expect picture.any(
        shape => shape.passes_within(2, dash.from) and shape.passes_within(2, dash.to)
      )

      // The claim looks at three points of a dash, which is only enough if dashes are short.
      expect dash.from.is_within(47, dash.to)
    }
  }
}

test "ink that's covered, or that goes on past the stretch, is left out" {
  marks = marks_along([Point { x: 1000, y: 1000 }, Point { x: 1600, y: 1000 }], 6)
  line = Shape(:line, [Point { x: 0, y: 1000 }, Point { x: 3000, y: 1000 }])
  cover = Shape(:wood, pen.strokes("R 150 50 100 100 0")[0])
  dashes = dashes_along(marks, [line, cover])
  expect dashes.first()?.from.x == 960 and dashes.last()?.to.x == 1500
}

test "a dash that runs under a nearer shape is left out, though its middle shows" {
  marks = marks_along([Point { x: 1000, y: 1000 }, Point { x: 1600, y: 1000 }], 6)
  (from, to) = each((0, 3000), (3000, 0))
  line = Shape(:line, [Point { x: from, y: 1000 }, Point { x: to, y: 1000 }])

  // The cover begins at x = 1490, two thirds of the way along the dash from 1470 to 1500.
  cover = Shape(:wood, pen.strokes("R 149 50 100 100 0")[0])
  expect dashes_along(marks, [line, cover]).map(dash => max(dash.from.x, dash.to.x)).max() == 1470
}

test "a button beside the line isn't colored with it" {
  marks = marks_along([Point { x: 1000, y: 1000 }, Point { x: 1600, y: 1000 }], 6)
  line = Shape(:line, [Point { x: 0, y: 1000 }, Point { x: 3000, y: 1000 }])
  button = Shape(:line, pen.strokes("O 125 103 2 2")[0])
  expect dashes_along(marks, [line, button]) == dashes_along(marks, [line])
}

test "the ink has no gaps between the marks of a large elephant" {
  // The shelf runs 2 pixels below the front foot, which is over 100 pixels long.
  var room = Room(Pose { y: 2920, size: 140 })
  room.add(:shelf, Placement { x: 4040, y: 6220 })
  dashes = all_in(room)[0].dashes
  expect dashes.size > 30
  for index in 1..dashes.size { expect dashes[index].from == dashes[index - 1].to }
}
