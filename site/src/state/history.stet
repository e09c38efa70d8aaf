// Undo and Redo. Every change to the saved room comes through here.
import extra/undo
import ../rules/room { Room }
import ./drag
import ./saves
import ./selection

// No step is too old to keep, since it may be all that's left of a room that was replaced.
var steps = undo.History<Room>.new(Size.max_items())

pub live can_undo = @steps.can_undo()
pub live can_redo = @steps.can_redo()

// What a player is told before their room is replaced.
pub const undo_promise =
  "Undo can bring your room back until you leave the page, or change the room in another tab."

// Saves the room, as one step that can be undone. It takes the place of any drag's draft.
pub fn keep(take changed: Room) {
  drag.forget()
  if changed == saves.room { return }
  @steps.record(saves.room)
  save(changed)
}

pub fn undo_step() {
  drag.call_off()
  var earlier = copy saves.room
  if @steps.undo(edit earlier) { save(earlier) }
}

pub fn redo_step() {
  drag.call_off()
  var later = copy saves.room
  if @steps.redo(edit later) { save(later) }
}

// After another tab has changed the room, Undo would erase that tab's work.
pub fn follow_other_tab() {
  drag.call_off()
  @steps.clear()
  selection.clear_if_hidden()
}

fn save(take room: Room) {
  saves.write(room)
  selection.clear_if_hidden()
}
