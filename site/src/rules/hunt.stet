// A friend's search for the elephant. They're asked for one part at a time, so that a lucky tap
// somewhere on its body doesn't end the game.
import ./elephant { Elephant, Part }
import ./geometry { Point }
import ./puzzle { Puzzle }
import ./shape { Shape }

// A guess this near a part's outline finds it. It's wide enough to take in the middle of the trunk.
const near_enough = 350
const warm_distance = 1100

const most_squints = 3

pub type Answer = found | warm | wrong_part | cold

// A part to look for, and the marks of all its stretches.
data Target { part: Part, marks: List<Point> }

pub type Hunt {
  targets: List<Target>,
  body: Shape,
  ear: Shape,
  pub readonly found: Size = 0,
  pub readonly misses: Int = 0,
  pub readonly squints: Int = 0,
  pub readonly has_given_up: Bool = false,
}
  claim @found <= @targets.size
  // Nobody is asked for a part that the picture doesn't show.
  claim every target in @targets { not target.marks.is_empty() }

spec fn is_among(part: Part, numbers: [Int], animal: Elephant) -> Bool {
  any number in numbers { animal.parts[number - 1] == part }
}

// Whether the point is a mark of this part, in one of the elephant's first `count` stretches.
spec fn is_marked(point: Point, part: Part, animal: Elephant, count: Int) -> Bool {
  any index in 0..count {
    animal.parts[index] == part and any mark in animal.stretches[index].marks { mark.at == point }
  }
}

// Whether the target has all the marks of its part, and no others.
spec fn is_whole(target: Target, animal: Elephant) -> Bool {
  every point: Point {
    target.marks.has(point) == is_marked(point, target.part, animal, animal.stretches.size)
  }
}

// It has no marks if none of the part is traced.
fn target_for(part: Part, credited: [Int], animal: Elephant) -> Target {
  require animal.parts.size == animal.stretches.size
  require every number in credited { 1 <= number <= animal.stretches.size }
  claim result.part == part and result.marks.is_empty() != is_among(part, credited, animal)
  claim result.marks.is_empty() or is_whole(result, animal)

  if not credited.any(number => animal.parts[number - 1] == part) {
    return Target { part, marks: [] }
  }

  var marks = List<Point>()
  for index, stretch in animal.stretches {
    invariant every point: Point { marks.has(point) == is_marked(point, part, animal, index) }

    if animal.parts[index] == part { marks.append(stretch.marks.map(mark => mark.at)) }
  }

  Target { part, marks }
}

pub fn Hunt.new(puzzle: Puzzle) -> Hunt {
  // A friend is asked for the trunk, the ear and the tail, but only for those that are traced.
  claim every part: Part {
    is_traced = is_among(part, elephant.credited(puzzle.room), elephant.in_pose(puzzle.room.pose))
    result.parts().has(part) == ((part is :trunk | :ear | :tail) and is_traced)
  }

  // What they may point at is the whole of that part, traced or not, and no other part.
  claim every target in result.targets { is_whole(target, elephant.in_pose(puzzle.room.pose)) }

  animal = elephant.in_pose(puzzle.room.pose)
  credited = elephant.credited(puzzle.room)
  targets = [Part.trunk, Part.ear, Part.tail].map(part => target_for(part, credited, animal))
  Hunt {
    targets: targets.filter(target => not target.marks.is_empty()),
    body: Shape(:paper, animal.body),
    ear: Shape(:paper, animal.ear + animal.ear[..1]),
  }
}

pub fn Hunt.parts(self) -> List<Part> { @targets.map(target => target.part) }

pub fn Hunt.is_over(self) -> Bool { @has_given_up or @found == @targets.size }

// The part that's being asked for.
pub fn Hunt.sought(self) -> Part? {
  if @is_over() { none } else { @targets[@found].part }
}

// It's none once the hunt is over.
pub fn Hunt.guess(edit self, point: Point) -> Answer? {
  claim (result is none) == old @is_over()
  claim @found == old @found + (if result == Answer.found { 1 } else { 0 })
  claim @misses == old @misses + (if result is none or result == Answer.found { 0 } else { 1 })

  // A guess is right exactly when it's within 35 pixels of a mark of the part, or inside the ear.
  claim if not old @is_over() {
    target = (old @targets)[old @found]
    is_near = any mark in target.marks { mark.is_within(350, point) }
    (result == Answer.found) == (is_near or (target.part == :ear and @ear.covers(point)))
  }

  claim @targets == old @targets and @ear == old @ear

  if @is_over() { return none }
  answer = @answer(@targets[@found], point)
  if answer == :found { @found += 1 } else { @misses += 1 }
  answer
}

fn Hunt.answer(self, target: Target, point: Point) -> Answer {
  if target.marks.any(mark => mark.is_within(near_enough, point)) { return :found }
  if target.part == :ear and @ear.covers(point) { return :found }
  if target.marks.any(mark => mark.is_within(warm_distance, point)) { return :warm }
  if @body.covers(point) { :wrong_part } else { :cold }
}

pub fn Hunt.can_squint(self) -> Bool { not @is_over() and @squints < most_squints }

// Each squint fades the lines that aren't the elephant's a little more.
pub fn Hunt.squint(edit self) {
  if @can_squint() { @squints += 1 }
}

pub fn Hunt.give_up(edit self) {
  if not @is_over() { @has_given_up = true }
}
