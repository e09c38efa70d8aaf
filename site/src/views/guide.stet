// The faint elephant, which is drawn over the furniture while it's being arranged.
import ../rules/elephant { Elephant }
import ../rules/pen

pub view Guide(elephant: Elephant, credited: [Int]) {
  <g class="guide">
    <path class="guide-body" d={pen.svg_path(elephant.body)}/>
    <circle class="guide-eye" cx={elephant.eye.x} cy={elephant.eye.y} r="55"/>
    for index, stretch in elephant.stretches key index {
      label = elephant.place_for_number(index)
      <g class="stretch" class.traced={credited.has(index + 1)}>
        <path d={pen.svg_path(stretch.marks.map(mark => mark.at))}/>
        <text x={label.x} y={label.y}>{index + 1}</text>
      </g>
    }
  </g>
}
