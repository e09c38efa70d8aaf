// The elephant's outline, cut into numbered stretches.
import ./geometry { Mark, Point, length_of, marks_along, room_height, room_width, rounded }
import ./pen
import ./placement { Placement }
import ./pose { Pose, Stance, keeps_margin, pivot }
import ./room { Room }
import ./tracing { Stretch, marks_per_stretch }

pub table Part | label: Str {
  trunk        | "trunk"
  head         | "head"
  back         | "back"
  hind_leg     | "hind leg"
  belly        | "belly"
  front_leg    | "front leg"
  chin         | "chin"
  ear          | "ear"
  tail         | "tail"
}

// Stretches are as near to this length as they can be without going round a corner.
const stretch_length = 560.0

// How far a stretch's number stands from the outline at any size, and from the picture's sides.
const label_gap = 150.0
const label_inset = 110

// A mark's heading is this many times its edge, so that rounding hardly bends it when it's turned.
const heading_scale = 100

pub data Elephant {
  stretches: List<Stretch> = [],
  // For each stretch, the part that it belongs to, and its middle with the step to its number.
  parts: List<Part> = [],
  labels: List<Mark> = [],
  // The outline without the ear and the tail, as one loop.
  body: List<Point> = [],
  ear: List<Point> = [],
  tail: List<Point> = [],
  eye: Point = Point { x: 0, y: 0 },
}

pub fn Elephant.place_for_number(self, index: Size) -> Point {
  place = @labels[index].at.plus(@labels[index].heading)
  Point {
    x: place.x.clamp(label_inset, room_width - label_inset),
    y: place.y.clamp(label_inset, room_height - label_inset),
  }
}

const strolling: Str = embed "../drawings/strolling.txt"
const trumpeting: Str = embed "../drawings/trumpeting.txt"
const sitting: Str = embed "../drawings/sitting.txt"
const tumbling: Str = embed "../drawings/tumbling.txt"

table drawing_of(stance: Stance) -> Str {
  :strolling  => strolling
  :trumpeting => trumpeting
  :sitting    => sitting
  :tumbling   => tumbling
}

const as_drawn = Stance.all.map(stance => from_drawing(drawing_of(stance), pivot))

// Every point of the body, the ear and the tail, measured from the pivot.
pub fn outline_of(stance: Stance) -> List<Point> {
  drawn = as_drawn[Int(stance)]
  drawn.body + drawn.ear + drawn.tail
}

// It's cut into stretches before it's placed, so it has the same ones at any size.
pub fn in_pose(pose: Pose) -> Elephant {
  // No part of it is ever out of the picture, or within 20 pixels of a side.
  claim keeps_margin(result.body) and keeps_margin(result.ear) and keeps_margin(result.tail)

  // Each stretch keeps its number and its part, and its marks go where the outline does.
  spec start = as_drawn[Int(pose.stance)]
  claim result.parts == start.parts and result.stretches.size == start.stretches.size
  claim every index, stretch in start.stretches {
    result.stretches[index].marks.map(mark => mark.at)
      == pose.placement().apply(stretch.marks.map(mark => mark.at))
  }

  drawn = as_drawn[Int(pose.stance)]
  placement = pose.placement()
  spec outline = placement.apply(outline_of(pose.stance))
  prove keeps_margin(outline)
  prove every index, point in placement.apply(drawn.ear) {
    point == outline[drawn.body.size + index]
  }

  prove every index, point in placement.apply(drawn.tail) {
    point == outline[drawn.body.size + drawn.ear.size + index]
  }

  Elephant {
    stretches: drawn.stretches.map(stretch => Stretch { marks: placed(stretch.marks, placement) }),
    parts: drawn.parts,
    labels: placed(drawn.labels, placement),
    body: placement.apply(drawn.body),
    ear: placement.apply(drawn.ear),
    tail: placement.apply(drawn.tail),
    eye: placement.apply([drawn.eye])[0],
  }
}

// A heading turns and flips with its mark, but keeps its length.
fn placed(marks: [Mark], placement: Placement) -> List<Mark> {
  claim result.map(mark => mark.at) == placement.apply(marks.map(mark => mark.at))

  places = placement.apply(marks.map(mark => mark.at))
  headings = Placement { ..placement, x: 0, y: 0, size: 100 }.apply(marks.map(mark => mark.heading))
  List.filled_by(marks.size, index => Mark { at: places[index], heading: headings[index] })
}

// The numbers of the stretches that a room traces.
pub fn credited(room: Room) -> List<Int> {
  spec stretches = in_pose(room.pose).stretches
  claim every number in result { 1 <= number <= stretches.size }
  claim every index, stretch in stretches {
    result.has(index + 1) == stretch.is_traced(room.picture())
  }

  claim every later in 0..result.size {
    every earlier in 0..later { result[earlier] < result[later] }
  }

  tracing.credited(in_pose(room.pose).stretches, room.picture())
}

pub fn score(room: Room) -> Int {
  // Each traced stretch counts for one, however many edges follow it.
  claim result == in_pose(room.pose).stretches.count(stretch => stretch.is_traced(room.picture()))

  credited(room).size
}

// Each line of a drawing names a part and has one smooth run. They go clockwise round the body.
fn from_drawing(drawing: Str, origin: Point) -> Elephant {
  var elephant = Elephant {}
  for line in drawing.lines() {
    (name, some(path)) = line.cut(' ') else panic("a line of an elephant has no path")
    run = pen.strokes(path)[0].map(point => point.minus(origin))
    if name == "eye" {
      elephant.eye = run[0]
    } else {
      elephant.add_run(Part.from_name(name) else panic("an elephant has no such part"), run)
    }
  }

  elephant
}

fn Elephant.add_run(edit self, part: Part, run: [Point]) {
  // A number goes outside the elephant, unless the legs or the back would crowd it there.
  gap = if part is :belly | :ear { -label_gap } else { label_gap }
  count = max(rounded(length_of(run) / stretch_length), 1)
  for middle in marks_along(run, count) {
    @labels.push(Mark { ..middle, heading: middle.heading.to_the_left(gap) })
  }

  for marks in marks_along(run, count * marks_per_stretch).chunks(marks_per_stretch) {
    @stretches.push(Stretch {
      marks: marks.map(mark => Mark { ..mark, heading: mark.heading.times(heading_scale) }),
    })

    @parts.push(part)
  }

  match part {
    :ear => @ear.extend(run)
    :tail => @tail.extend(run)
    else => @body.extend(run)
  }
}
