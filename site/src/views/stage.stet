// The room as the player arranges it.
import ../rules/geometry { room_height, room_width }
import ../state/workshop
import ./guide { Guide }
import ./picture { Backdrop, Furniture }

pub view Stage() {
  <div class="frame">
    <svg
      id="room"
      class="room"
      viewBox="0 0 {room_width} {room_height}"
      role="img"
      aria-label="The room"
    >
      <Backdrop/>
      <Furniture pieces={workshop.room.pieces}/>
      <Guide elephant={workshop.elephant} credited={workshop.credited}/>
    </svg>
  </div>
}
