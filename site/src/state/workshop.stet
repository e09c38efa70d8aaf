// The room that the player is arranging. Every change to it goes through `keep`.
import storage
import extra/undo
import widgets/toasts
import ../rules/elephant { strolling }
import ../rules/furniture { Kind }
import ../rules/placement { Placement }
import ../rules/room { Room, most_pieces }
import ../rules/tracing

// After another tab has changed the room, Undo would erase that tab's work.
live saved = storage.slot("room", Room(), on.outside_change: @history.clear())
pub var history = undo.History<Room>.new(200)

pub live room = @saved.value
pub live elephant = strolling
live picture = @room.picture()
pub live credited = tracing.credited(@elephant.stretches, @picture)

// Saves the room, as one step that can be undone.
pub fn keep(changed: Room) {
  if changed == @saved.value { return }
  @history.record(@saved.value)
  @saved.set(changed)
}

pub fn undo_step() {
  var earlier = copy @saved.value
  if @history.undo(edit earlier) { @saved.set(earlier) }
}

pub fn redo_step() {
  var later = copy @saved.value
  if @history.redo(edit later) { @saved.set(later) }
}

pub fn add(kind: Kind, placement: Placement) {
  var changed = copy @saved.value
  if changed.add(kind, placement) is none {
    toasts.show("The room is full at {most_pieces} pieces. Remove one first.")
  }

  keep(changed)
}
