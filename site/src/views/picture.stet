// The room and its furniture, as every screen shows them.
import ../rules/geometry { floor_line, room_height, room_width }

// The wall and the floor are washes with no outline, since a line has to belong to an object.
pub view Backdrop() {
  <rect class="wall" width={room_width} height={room_height}/>
  <rect class="floor" y={floor_line} width={room_width} height={room_height - floor_line}/>
}
