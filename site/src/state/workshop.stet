// The room that the player is arranging.
import ../rules/elephant { in_pose }
import ../rules/gesture { Subject }
import ../rules/innocence { Verdict, judge, overall }
import ../rules/puzzle { Progress, Puzzle }
import ../rules/room { Room }
import ./drag
import ./history
import ./saves

type Selection = nothing | piece(id: Int) | elephant
var selection = Selection.nothing
pub var shows_guide = true

// The picture as it was when the player finished it, for as long as they're looking at it.
pub var finished: Puzzle? = none

pub live room = drag.draft else saves.room
pub live selected = if @selection is :piece(id) { @room.piece(id) } else { none }
pub live is_elephant_selected = @selection == :elephant

pub live subject: Subject? = if @is_elephant_selected {
  :elephant(@pose)
} else {
  @selected.map(piece => Subject.piece(piece))
}

// The guide follows this and not the room, so that it's left alone while furniture is dragged.
pub live pose = @room.pose
pub live elephant = in_pose(@pose)
pub live progress = Progress.of(@room)
pub live verdicts = judge(@room)
pub live innocence = overall(@verdicts)

// A hidden piece has none.
pub fn verdict_on(id: Int) -> Verdict? { @verdicts.first_where(verdict => verdict.piece.id == id) }

// A drag ends where it is when the elephant is taken up or let go of. So the elephant moves only
// while it's selected, and the furniture only while it isn't.
fn change_selection(chosen: Selection) {
  if (chosen == :elephant) != @is_elephant_selected { drag.end() }
  @selection = chosen
}

// The selection is forgotten, so that showing the piece doesn't select it again.
pub fn let_go_if_hidden() {
  if @selected?.is_hidden == true { deselect() }
}

// Selecting no piece leaves the elephant selected, if it is. Selecting a hidden one does nothing.
pub fn select(id: Int?) {
  if id is some(chosen) {
    if @room.piece(chosen)?.is_hidden != true { change_selection(:piece(chosen)) }
  } else if not @is_elephant_selected {
    deselect()
  }
}

pub fn select_elephant() {
  change_selection(:elephant)
  @shows_guide = true
}

pub fn deselect() { change_selection(:nothing) }

// Goes from the front of the room to the back, and then round again.
pub fn select_next() {
  shown = @room.shown()
  front = shown.last() else return select(none)
  layer = shown.find_where(piece => piece.id == @selected?.id) else return select(front.id)
  select(if layer == 0 { front.id } else { shown[layer - 1].id })
}

// Puts back what's being dragged, or else leaves nothing selected.
pub fn let_go() {
  if drag.draft is none { deselect() }
  drag.call_off()
}

pub fn toggle_guide() {
  if @is_elephant_selected { deselect() }
  @shows_guide = not @shows_guide
}

pub fn start_over(room: Room) {
  deselect()
  @shows_guide = true
  reopen()
  history.keep(room)
}

// A drag that's under way ends where it is, since that's the room for which Finish was offered.
pub fn finish() {
  deselect()
  drag.end()
  @finished = Puzzle.of(@room)
}

pub fn reopen() { @finished = none }
