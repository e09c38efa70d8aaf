// The room that the player is arranging. It's saved in the browser, and its changes can be undone.
import storage
import extra/undo
import ../rules/elephant { in_pose }
import ../rules/furniture { Kind }
import ../rules/gesture { Subject }
import ../rules/innocence { Verdict, judge, overall }
import ../rules/placement { Placement }
import ../rules/puzzle { Progress, Puzzle }
import ../rules/room { Room }

// This area outlasts a crash of the browser. After another tab has changed the room, Undo would
// erase that tab's work.
live saved = storage.slot("room", Room(), area: :unsent, on.outside_change: follow_other_tab())

// The first version saved the room here. It stands in until the player changes it.
live first_saved = storage.slot("room", Room(), on.outside_change: follow_other_tab())

// No step is too old to keep, since it may be all that's left of a room that was replaced.
pub var history = undo.History<Room>.new(Size.max_items())

// What a player is told before their room is replaced.
pub const undo_promise =
  "Undo can bring your room back until you leave the page, or change the room in another tab."

// The room as it would be if the drag that's under way ended now. An edit starts from this, and so
// ends the drag where it is. Undo, Redo and another tab's change drop it.
pub var draft: Room? = none

// What's being dragged from the shelf.
pub var carried: Kind? = none

type Selection = nothing | piece(id: Int) | elephant
var selection = Selection.nothing
pub var shows_guide = true

// The picture as it was when the player finished it, for as long as they're looking at it.
pub var finished: Puzzle? = none

live saved_room = @saved.found else @first_saved.value
pub live room = @draft else @saved_room
pub live selected = if @selection is :piece(id) { @room.piece(id) } else { none }
pub live is_elephant_selected = @selection == :elephant

pub live subject: Subject? = if @is_elephant_selected {
  :elephant(@pose)
} else {
  @selected.map(piece => Subject.piece(piece))
}

// The guide follows this and not the room, so that it's left alone while furniture is dragged.
pub live pose = @room.pose
pub live elephant = in_pose(@pose)
pub live progress = Progress.of(@room)
pub live verdicts = judge(@room)
pub live innocence = overall(@verdicts)

// A hidden piece has none.
pub fn verdict_on(id: Int) -> Verdict? { @verdicts.first_where(verdict => verdict.piece.id == id) }

// Once there's a room in the newer slot, even one that's only in memory, neither save is missed.
live is_save_lost = @saved.found is none and (@saved.is_unreadable or @first_saved.is_unreadable)
var is_warning_dismissed = false
pub live warns_of_save = @is_save_lost and not @is_warning_dismissed

pub fn dismiss_warning() { @is_warning_dismissed = true }

// Saves the room, as one step that can be undone.
pub fn keep(take changed: Room) {
  end_drag()
  if changed == @saved_room { return }
  @history.record(@saved_room)
  save(changed)
}

fn save(take room: Room) {
  @saved.set(room)
  let_go_if_hidden()
}

pub fn change(make_change: fn(edit Room)) {
  var changed = copy @room
  make_change(edit changed)
  keep(changed)
}

pub fn undo_step() {
  drop_draft()
  var earlier = copy @saved_room
  if @history.undo(edit earlier) { save(earlier) }
}

pub fn redo_step() {
  drop_draft()
  var later = copy @saved_room
  if @history.redo(edit later) { save(later) }
}

fn follow_other_tab() {
  drop_draft()
  @history.clear()
  let_go_if_hidden()
}

pub fn begin_draft() { @draft = @saved_room }
pub fn drop_draft() { @draft = none }
pub fn keep_draft() { keep(@draft else return) }

pub fn place_in_draft(dragged: Subject, placement: Placement) {
  if edit @draft is some(draft) { dragged.place_in(edit draft, placement) }
}

pub fn carry(kind: Kind) { @carried = kind }

pub fn end_drag() {
  @carried = none
  drop_draft()
}

// Shows what's being carried at this place in the room, or takes it out of the room.
pub fn show_carried(place: Placement?) {
  kind = @carried else return
  placement = place else return drop_draft()
  deselect()
  begin_draft()
  if edit @draft is some(draft) { draft.add(kind, placement) }
}

// A drag ends where it is when the elephant is taken up or let go of. So the elephant moves only
// while it's selected, and the furniture only while it isn't.
fn change_selection(chosen: Selection) {
  if (chosen == :elephant) != @is_elephant_selected { keep_draft() }
  @selection = chosen
}

// The selection is forgotten, so that showing the piece doesn't select it again.
fn let_go_if_hidden() {
  if @selected?.is_hidden == true { deselect() }
}

// Selecting no piece leaves the elephant selected, if it is. Selecting a hidden one does nothing.
pub fn select(id: Int?) {
  if id is some(chosen) {
    if @room.piece(chosen)?.is_hidden != true { change_selection(:piece(chosen)) }
  } else if not @is_elephant_selected {
    deselect()
  }
}

pub fn select_elephant() {
  change_selection(:elephant)
  @shows_guide = true
}

pub fn deselect() { change_selection(:nothing) }

// Goes from the front of the room to the back, and then round again.
pub fn select_next() {
  shown = @room.shown()
  front = shown.last() else return select(none)
  layer = shown.find_where(piece => piece.id == @selected?.id) else return select(front.id)
  select(if layer == 0 { front.id } else { shown[layer - 1].id })
}

// Puts back what's being dragged, or else leaves nothing selected.
pub fn let_go() {
  if @draft is none { deselect() }
  drop_draft()
}

pub fn toggle_guide() {
  if @is_elephant_selected { deselect() }
  @shows_guide = not @shows_guide
}

pub fn start_over(room: Room) {
  deselect()
  @shows_guide = true
  reopen()
  keep(room)
}

// A drag that's under way ends where it is, since that's the room for which Finish was offered.
pub fn finish() {
  deselect()
  keep_draft()
  @finished = Puzzle.of(@room)
}

pub fn reopen() { @finished = none }
