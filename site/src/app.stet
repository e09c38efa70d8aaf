import ./rules/elephant
import ./rules/geometry { room_height, room_width }
import ./views/guide { Guide }
import ./views/picture { Backdrop }

view Page() {
  <main>
    <h1>"The Elephant in the Room"</h1>
    <svg class="room" viewBox="0 0 {room_width} {room_height}" role="img" aria-label="The room">
      <Backdrop/>
      <Guide elephant={elephant.strolling} credited={[]}/>
    </svg>
  </main>
}
