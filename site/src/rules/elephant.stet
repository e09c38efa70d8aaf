// The elephant's outline, cut into numbered stretches.
import ./geometry { Point, length_of, marks_along, room_width, rounded }
import ./pen
import ./pose { Pose, Stance }
import ./room { Room }
import ./tracing { Stretch, marks_per_stretch }

pub table Part | label: Str {
  trunk        | "trunk"
  head         | "head"
  back         | "back"
  hind_leg     | "hind leg"
  belly        | "belly"
  front_leg    | "front leg"
  chin         | "chin"
  ear          | "ear"
  tail         | "tail"
}

// Stretches are as near to this length as they can be without going round a corner.
const stretch_length = 560.0

// How far a stretch's number stands from the outline.
const label_gap = 150.0

pub data Elephant {
  stretches: List<Stretch> = [],
  // For each stretch, the part that it belongs to and the place for its number.
  parts: List<Part> = [],
  labels: List<Point> = [],
  // The outline without the ear and the tail, as one loop.
  body: List<Point> = [],
  ear: List<Point> = [],
  tail: List<Point> = [],
  eye: Point = Point { x: 0, y: 0 },
}

const strolling: Str = embed "../drawings/strolling.txt"
const trumpeting: Str = embed "../drawings/trumpeting.txt"
const sitting: Str = embed "../drawings/sitting.txt"
const tumbling: Str = embed "../drawings/tumbling.txt"

table drawing_of(stance: Stance) -> Str {
  :strolling  => strolling
  :trumpeting => trumpeting
  :sitting    => sitting
  :tumbling   => tumbling
}

const as_drawn = Stance.all.map(stance => from_drawing(drawing_of(stance), false))
const mirrored = Stance.all.map(stance => from_drawing(drawing_of(stance), true))

pub fn in_pose(pose: Pose) -> read Elephant {
  if pose.is_mirrored { mirrored[Int(pose.stance)] } else { as_drawn[Int(pose.stance)] }
}

// The numbers of the stretches that a room traces.
pub fn credited(room: Room) -> List<Int> {
  spec stretches = in_pose(room.pose).stretches
  claim every number in result { 1 <= number <= stretches.size }
  claim every index, stretch in stretches {
    result.has(index + 1) == stretch.is_traced(room.picture())
  }

  claim every later in 0..result.size {
    every earlier in 0..later { result[earlier] < result[later] }
  }

  tracing.credited(in_pose(room.pose).stretches, room.picture())
}

pub fn score(room: Room) -> Int {
  // Each traced stretch counts for one, however many edges follow it.
  claim result == in_pose(room.pose).stretches.count(stretch => stretch.is_traced(room.picture()))

  credited(room).size
}

// Each line of a drawing names a part and has one smooth run. They go clockwise round the body.
fn from_drawing(drawing: Str, is_mirrored: Bool) -> Elephant {
  var elephant = Elephant {}
  for line in drawing.lines() {
    (name, some(path)) = line.cut(' ') else panic("a line of an elephant has no path")
    run = pen.strokes(path)[0]
      .map(point => if is_mirrored { Point { ..point, x: room_width - point.x } } else { point })
    if name == "eye" {
      elephant.eye = run[0]
    } else {
      elephant.add_run(
        Part.from_name(name) else panic("an elephant has no such part"),
        run,
        is_mirrored,
      )
    }
  }

  elephant
}

fn Elephant.add_run(edit self, part: Part, run: [Point], is_mirrored: Bool) {
  // A number goes outside the elephant, unless the legs or the back would crowd it there.
  is_on_left = (part is :belly | :ear) == is_mirrored
  count = max(rounded(length_of(run) / stretch_length), 1)
  for middle in marks_along(run, count) {
    @labels.push(
      middle.at.plus(middle.heading.to_the_left(if is_on_left { label_gap } else { -label_gap }))
    )
  }

  for marks in marks_along(run, count * marks_per_stretch).chunks(marks_per_stretch) {
    @stretches.push(Stretch { marks })
    @parts.push(part)
  }

  match part {
    :ear => @ear.extend(run)
    :tail => @tail.extend(run)
    else => @body.extend(run)
  }
}
