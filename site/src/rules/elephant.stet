// The elephant's outline, cut into numbered stretches.
import ./geometry { Point, length_of, marks_along, rounded }
import ./pen
import ./room { Room }
import ./tracing { Stretch, marks_per_stretch }

pub table Part | label: Str {
  trunk        | "trunk"
  head         | "head"
  back         | "back"
  hind_leg     | "hind leg"
  belly        | "belly"
  front_leg    | "front leg"
  chin         | "chin"
  ear          | "ear"
  tail         | "tail"
}

// Stretches are as near to this length as they can be without going round a corner.
const stretch_length = 560.0

pub data Elephant {
  stretches: List<Stretch>,
  // The part that each stretch belongs to.
  parts: List<Part>,
  // The outline of the body without its ear and its tail, as one loop.
  body: List<Point>,
  ear: List<Point>,
  eye: Point,
}

// The numbers of the stretches that this room traces.
pub fn Elephant.credited(self, room: Room) -> List<Int> {
  tracing.credited(@stretches, room.picture())
}

pub fn Elephant.score(self, room: Room) -> Int { @credited(room).size }

// A drawing has a line for each part, and goes once round the body. Each stroke is a smooth run.
fn from_drawing(drawing: Str) -> Elephant {
  var elephant = Elephant { stretches: [], parts: [], body: [], ear: [], eye: Point { x: 0, y: 0 } }
  for line in drawing.lines() {
    (name, some(path)) = line.trim().cut(' ') else continue
    for run in pen.strokes(path) {
      if name == "eye" {
        elephant.eye = run[0]
      } else {
        elephant.add_run(Part.from_name(name) else panic("an elephant has no such part"), run)
      }
    }
  }

  elephant
}

fn Elephant.add_run(edit self, part: Part, run: [Point]) {
  count = max(rounded(length_of(run) / stretch_length), 1)
  for marks in marks_along(run, count * marks_per_stretch).chunks(marks_per_stretch) {
    @stretches.push(Stretch { marks })
    @parts.push(part)
  }

  match part {
    :ear => @ear.extend(run)
    :tail => {}
    else => @body.extend(run)
  }
}

const strolling_drawing: Str = embed "../drawings/strolling.txt"
pub const strolling = from_drawing(strolling_drawing)
