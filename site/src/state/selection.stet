// What the buttons and the keys act on: a piece, the elephant or nothing.
import ../rules/gesture { Subject }
import ./display
import ./drag
import ./workshop

// A piece that's removed stays chosen, so that Undo brings it back selected.
type Choice = nothing | piece(id: Int) | elephant
var choice = Choice.nothing

// What's selected, as it now is in the room.
pub live subject: Subject? = match @choice {
  :nothing => none
  :piece(id) => workshop.room.piece(id).map(piece => Subject.piece(piece))
  :elephant => :elephant(workshop.pose)
}

// A drag ends where it is when the elephant is selected, or stops being. So the elephant moves only
// while it's selected, and the furniture only while it isn't.
fn choose(chosen: Choice) {
  if (chosen == :elephant) != (@choice == :elephant) { drag.end() }
  @choice = chosen
}

// It does nothing if the piece is hidden.
pub fn select_piece(id: Int) {
  if workshop.room.piece(id)?.is_hidden != true { choose(:piece(id)) }
}

// Goes from the front of the room to the back, and then round again.
pub fn select_next_piece() {
  shown = workshop.room.shown()
  front = shown.last() else return clear_unless_elephant()
  layer = shown.find_where(piece => @choice == :piece(piece.id)) else return select_piece(front.id)
  select_piece(if layer == 0 { front.id } else { shown[layer - 1].id })
}

pub fn select_elephant() {
  choose(:elephant)
  display.turn_guide_on()
}

pub fn clear() { choose(:nothing) }

pub fn clear_unless_elephant() {
  if @choice != :elephant { clear() }
}

// A hidden piece doesn't stay chosen, so that showing it doesn't select it again.
pub fn clear_if_hidden() {
  if @subject is some(:piece(piece)) and piece.is_hidden { clear() }
}
