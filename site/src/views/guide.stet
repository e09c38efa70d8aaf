// The faint elephant, which is drawn over the furniture while it's being arranged.
import ../rules/elephant { Elephant, Part }
import ../rules/geometry { Edge, Point }
import ../rules/pen
import ../rules/tracing { Stretch }

// How far a stretch's number stands from the outline.
const label_gap = 150.0

pub view Guide(elephant: Elephant, credited: [Int]) {
  <g class="guide">
    <path class="guide-body" d={pen.svg_path(elephant.body)}/>
    <circle class="guide-eye" cx={elephant.eye.x} cy={elephant.eye.y} r="55"/>
    for index, stretch in elephant.stretches key index {
      label = label_place(stretch, elephant.parts[index])
      <g class="stretch" class.traced={credited.has(index + 1)}>
        <path d={pen.svg_path(stretch.marks.map(mark => mark.at))}/>
        <text x={label.x} y={label.y}>{index + 1}</text>
      </g>
    }
  </g>
}

// The outline runs clockwise, so its left-hand side is outside the elephant. That's where a number
// goes, unless the legs or the back would crowd it there.
fn label_place(stretch: Stretch, part: Part) -> Point {
  (first, last) = (stretch.marks[2], stretch.marks[3])
  gap = if part is :belly | :ear { -label_gap } else { label_gap }
  between = Edge { from: first.at, to: last.at }
  between.point_at(1, 2).plus(between.heading().to_the_left(gap))
}
