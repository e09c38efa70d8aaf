// The dialog in which a player chooses an elephant, and starts again.
import widgets/dialog
import ../rules/geometry { room_height, room_width }
import ../rules/pose { Pose, Stance }
import ../rules/room { Room }
import ../state/editing
import ../state/history
import ../state/workshop
import ./picture { Backdrop, Silhouette }

pub view NewRoom(on.close) {
  var is_mirrored = workshop.room.pose.is_mirrored

  <dialog.Dialog class="new-room" aria-label="New room" on.close={on.close()}>
    <h2>"Which elephant?"</h2>
    <p class="muted">"It starts in an empty room. {history.undo_promise}"</p>
    <div class="poses">
      for stance in Stance.all {
        pose = Pose { stance, is_mirrored: @is_mirrored }
        <button
          class="plain"
          on.click={
            editing.start_over(Room(pose))
            on.close()
          }
        >
          <svg viewBox="0 0 {room_width} {room_height}" aria-hidden="true">
            <Backdrop/>
            <Silhouette pose={pose}/>
          </svg>
          {stance.label}
        </button>
      }
    </div>
    <footer>
      <label>
        <input type="checkbox" role="switch" checked={edit @is_mirrored}/>"Face the other way"
      </label>
      <button on.click={on.close()}>"Cancel"</button>
    </footer>
  </dialog.Dialog>
}
