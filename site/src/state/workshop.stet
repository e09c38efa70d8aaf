// The room that the player is arranging. Every change to it goes through `keep`.
import storage
import extra/undo
import widgets/toasts
import ../rules/elephant { in_pose }
import ../rules/fitting
import ../rules/furniture { Kind }
import ../rules/hint
import ../rules/innocence { judge, overall }
import ../rules/placement { Placement }
import ../rules/puzzle { Puzzle, stretches_needed }
import ../rules/room { Room, most_pieces }
import ../rules/tracing

// After another tab has changed the room, Undo would erase that tab's work.
live saved = storage.slot("room", Room(), on.outside_change: forget_steps())
pub var history = undo.History<Room>.new(200)

// The room as it would be if the drag that's under way ended now. Anything else that changes the
// room drops it.
pub var draft: Room? = none
var selected_id: Int? = none
pub var shows_guide = true

// The picture as it was when the player finished it, for as long as they're looking at it.
pub var finished: Puzzle? = none

pub live room = @draft else @saved.value
pub live selected = if @selected_id is some(id) { @room.piece(id) } else { none }
pub live elephant = in_pose(@room.pose)
pub live credited = tracing.credited(@elephant.stretches, @room.picture())
pub live still_to_trace = max(stretches_needed(@elephant.stretches.size) - @credited.size, 0)
pub live verdicts = judge(@room)
pub live innocence = overall(@verdicts)

pub fn select(id: Int?) { @selected_id = id }
pub fn begin_draft() { @draft = @saved.value }
pub fn drop_draft() { @draft = none }

pub fn place_in_draft(id: Int, placement: Placement) {
  if edit @draft is some(draft) { draft.place(id, placement) }
}

pub fn add_to_draft(kind: Kind, placement: Placement) {
  select(none)
  begin_draft()
  if edit @draft is some(draft) { draft.add(kind, placement) }
}

pub fn keep_draft() { keep(@draft else return) }

fn forget_steps() {
  drop_draft()
  @history.clear()
}

// Saves the room, as one step that can be undone.
pub fn keep(take changed: Room) {
  drop_draft()
  if changed == @saved.value { return }
  @history.record(@saved.value)
  @saved.set(changed)
}

pub fn undo_step() {
  drop_draft()
  var earlier = copy @saved.value
  if @history.undo(edit earlier) { @saved.set(earlier) }
}

pub fn redo_step() {
  drop_draft()
  var later = copy @saved.value
  if @history.redo(edit later) { @saved.set(later) }
}

pub fn start_over(room: Room) {
  select(none)
  @shows_guide = true
  reopen()
  keep(room)
}

pub fn toggle_guide() { @shows_guide = not @shows_guide }

pub fn finish() {
  select(none)
  @finished = Puzzle.of(@saved.value)
}

pub fn reopen() { @finished = none }

pub fn add(kind: Kind, placement: Placement) {
  var changed = copy @saved.value
  id = changed.add(kind, placement) else return say_full()
  select(id)
  keep(changed)
}

pub fn add_hint() {
  if @room.is_full() { return say_full() }
  found = hint.find(@saved.value, Random.below(1_000_000)) else {
    toasts.show("Nothing turned up that time. Try again, or move what's in the way.")
    return
  }

  select(found.id)
  keep(found.room)
}

fn say_full() {
  toasts.show("The room is full at {most_pieces} pieces. Remove one first.")
}

pub fn adjust(change: fn(Placement) -> Placement) {
  piece = @selected else return
  var changed = copy @saved.value
  changed.place(piece.id, change(piece.placement))
  keep(changed)
}

pub fn snap() {
  match fitting.snap(@room, @selected?.id else return) {
    some(snapped) => keep(snapped)
    none => toasts.show(
      "There's no better fit nearby. Bring an edge close to a stretch that isn't green."
    )
  }
}

pub fn restack(id: Int, layer: Int) {
  var changed = copy @saved.value
  changed.restack(id, layer)
  keep(changed)
}

pub fn duplicate() {
  piece = @selected else return
  add(piece.kind, piece.placement.moved_by(400, 0))
}

pub fn remove() {
  var changed = copy @saved.value
  changed.remove(@selected?.id else return)
  keep(changed)
}

// Goes from the front of the room to the back, and then round again.
pub fn select_next() {
  if @room.pieces.is_empty() { return }
  layer = @room.layer_of(@selected?.id else 0) else 0
  select(@room.pieces[(layer - 1).floor_mod(@room.pieces.size)].id)
}

// Puts back a piece that's being dragged, or else leaves nothing selected.
pub fn let_go() {
  if @draft is none { select(none) }
  drop_draft()
}
