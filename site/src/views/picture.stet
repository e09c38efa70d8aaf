// The room and its furniture, as every screen shows them.
import ../rules/elephant { in_pose }
import ../rules/furniture { Kind }
import ../rules/pen
import ../rules/pose { Pose }
import ../rules/room { Piece }
import ../rules/shape { Shape }
import ../rules/geometry { Point, floor_line, room_height, room_width, rounded }

// The wall and the floor are washes with no outline, since a line has to belong to an object.
pub view Backdrop() {
  <defs>
    <pattern id="wallpaper" width="480" height="480" patternUnits="userSpaceOnUse">
      <rect class="wall" width="480" height="480"/>
      for (x, y) in [(120, 120), (360, 360)] key x {
        <ellipse class="sprig" cx={x} cy={y} rx="14" ry="38"/>
        <ellipse class="sprig" cx={x} cy={y} rx="38" ry="14"/>
      }
    </pattern>
    <linearGradient id="boards" x2="0" y2="1">
      <stop class="floor-far"/>
      <stop class="floor-near" offset="1"/>
    </linearGradient>
  </defs>
  <rect fill="url(#wallpaper)" width={room_width} height={room_height}/>
  <rect fill="url(#boards)" y={floor_line} width={room_width} height={room_height - floor_line}/>
}

pub view Shapes(shapes: [Shape]) {
  for layer, shape in shapes key layer {
    <path class="ink tone-{shape.tone.name}" d={pen.svg_path(shape.points)}/>
  }
}

// A small picture of one kind of furniture.
pub view Thumbnail(kind: Kind) {
  live frame = kind.frame()

  <svg
    class="thumbnail"
    viewBox="{@frame.left} {@frame.top} {@frame.width()} {@frame.height()}"
    aria-hidden="true"
  >
    <Shapes shapes={kind.drawing()}/>
  </svg>
}

pub view Furniture(pieces: [Piece]) {
  <g class="furniture">
    for piece in pieces { <PieceDrawing piece={piece}/> }
  </g>
}

view PieceDrawing(piece: Piece) {
  <g class="piece" data-kind={piece.kind.name}><Shapes shapes={piece.shapes()}/></g>
}

// A length on the screen, in the room's units. The event has to be from the room's own <svg>.
pub fn in_room_units(pixels: F64, event: PointerEvent) -> Int {
  rounded(pixels * F64(room_width) / max(event.width, 1.0))
}

pub fn point_of(event: PointerEvent) -> Point {
  Point { x: in_room_units(event.x, event), y: in_room_units(event.y, event) }
}

// The elephant as a wash, with no outline of its own.
pub view Silhouette(pose: Pose) {
  elephant = in_pose(pose)

  <g class="silhouette">
    <path d={pen.svg_path(elephant.body)}/>
    <path d={pen.svg_path(elephant.ear)}/>
    <path d={pen.svg_path(pen.tube(elephant.tail, 9.0 * F64(pose.size) / 100.0))}/>
    <circle cx={elephant.eye.x} cy={elephant.eye.y} r={70 * pose.size / 100}/>
  </g>
}
