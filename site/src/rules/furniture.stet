// The kinds of furniture, and what a visitor would expect of each.
import json { Json }
import ./artwork
import ./geometry { Bounds, Edge }
import ./shape { Shape, bounds_of }

// Where a thing belongs. What goes on a `surface` may stand on the floor or on other furniture.
pub type Home = floor | surface | wall | ceiling | underfoot

// `lean` is how many degrees it can be turned before anyone would wonder. A link names a kind by
// its position here, so add new ones at the end.
pub table Kind  | label: Str       | home: Home | lean: Int {
  sofa          | "sofa"           | :floor     | 2
  armchair      | "armchair"       | :floor     | 2
  wicker_chair  | "wicker chair"   | :floor     | 2
  rocking_chair | "rocking chair"  | :floor     | 15
  floor_lamp    | "floor lamp"     | :floor     | 3
  arc_lamp      | "arc lamp"       | :floor     | 3
  swan_lamp     | "swan lamp"      | :surface   | 4
  table_lamp    | "table lamp"     | :surface   | 3
  curtain       | "curtain"        | :wall      | 2
  tied_curtain  | "tied curtain"   | :wall      | 2
  window        | "window"         | :wall      | 0
  pendant       | "pendant"        | :ceiling   | 3
  tea_table     | "tea table"      | :floor     | 2
  side_table    | "side table"     | :floor     | 2
  drawers       | "dresser"        | :floor     | 2
  bookcase      | "bookcase"       | :floor     | 2
  mirror        | "mirror"         | :wall      | 10
  clock         | "clock"          | :wall      | 10
  painting      | "painting"       | :wall      | 10
  bunting       | "bunting"        | :wall      | 30
  shelf         | "shelf"          | :wall      | 2
  rug           | "rug"            | :underfoot | 3
  pouffe        | "pouffe"         | :floor     | 4
  cushion       | "cushion"        | :surface   | 180
  big_leaf      | "big-leaf plant" | :surface   | 5
  palm          | "palm"           | :surface   | 5
  vase          | "vase"           | :surface   | 3
  teapot        | "teapot"         | :surface   | 5
  books         | "book pile"      | :surface   | 5
  guitar        | "guitar"         | :surface   | 30
  umbrella      | "umbrella"       | :surface   | 95
  cat           | "cat"            | :surface   | 10
}

pub Kind is Json

const drawings = Kind.all.map(kind => artwork.of(kind.name).shapes)

// The shapes of one at its usual size, upright, with its middle at the origin.
pub fn Kind.drawing(self) -> read List<Shape> { drawings[Int(self)] }

const ledges = Kind.all.map(kind => artwork.of(kind.name).ledges)

// Where in its drawing things can stand: its seat, its shelves, its sill or its top.
pub fn Kind.ledges(self) -> read List<Edge> { ledges[Int(self)] }

const frames = drawings.map(drawing => bounds_of(drawing))

// The bounds of its drawing.
pub fn Kind.frame(self) -> Bounds { frames[Int(self)] }

// The label as it begins a sentence or names a button.
pub fn Kind.title(self) -> Text { @label[..1].upper_ascii() + @label[1..] }

// The page closes a filled shape by itself, and that would be a side that the rules don't know of.
test "every kind has a drawing, in which each filled shape is closed" {
  kind = each(Kind.all)
  expect not kind.drawing().is_empty()
  for shape in kind.drawing() {
    expect shape.points.size >= 2
    expect shape.tone == :line or shape.points.first() == shape.points.last()
  }
}
