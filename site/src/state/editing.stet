// The ways of changing the workshop's room, each of which is one step for Undo.
import widgets/toasts
import ../rules/fitting
import ../rules/furniture { Kind }
import ../rules/hint
import ../rules/placement { Placement }
import ../rules/room { Piece, Room, most_pieces }
import ./display
import ./drag
import ./history
import ./selection
import ./workshop

// How far to the side a duplicate appears.
const duplicate_offset = 400

pub fn add(kind: Kind, placement: Placement) {
  var changed = copy workshop.room
  id = changed.add(kind, placement) else return say_full()
  history.keep(changed)
  selection.select_piece(id)
}

pub fn add_hint() {
  if workshop.room.is_full() { return say_full() }
  found = hint.find(workshop.room, Random.below(1_000_000)) else {
    toasts.show("Nothing turned up that time. Try again, or move what's in the way.")
    return
  }

  history.keep(found.room)
  selection.select_piece(found.id)
}

fn say_full() {
  toasts.show("The room is full at {most_pieces} pieces. Remove one first.")
}

fn change(make_change: fn(edit Room)) {
  var changed = copy workshop.room
  make_change(edit changed)
  history.keep(changed)
}

pub fn restack(id: Int, layer: Int) { change(room => room.restack(id, layer)) }

pub fn set_hidden(id: Int, is_hidden: Bool) { change(room => room.set_hidden(id, is_hidden)) }

pub fn duplicate(piece: Piece) {
  add(piece.kind, piece.placement.moved_by(duplicate_offset, 0))
}

pub fn remove(id: Int) { change(room => room.remove(id)) }

// Replaces the whole room, and returns to the workshop as it is on a first visit.
pub fn start_over(room: Room) {
  selection.clear()
  display.turn_guide_on()
  display.return_to_workshop()
  history.keep(room)
}

// The rest act on what's selected, and do nothing if nothing is.

pub fn adjust(adjusted: fn(Placement) -> Placement) {
  subject = selection.subject else return

  var changed = copy workshop.room
  if subject.place_in(edit changed, adjusted(subject.placement())) { return history.keep(changed) }
  toasts.show("The elephant wouldn't fit in the picture that way.")
  drag.end()
}

pub fn snap() {
  subject = selection.subject else return
  match subject {
    :piece(piece) => keep_snapped(
      fitting.snap(workshop.room, piece.id),
      "Bring an edge close to a stretch that isn't green.",
    )
    :elephant(_) => keep_snapped(
      fitting.snap_elephant(workshop.room),
      "Bring the outline close to the furniture's edges.",
    )
  }
}

fn keep_snapped(take snapped: Room?, advice: Str) {
  room = snapped else {
    toasts.show("There's no better fit nearby. {advice}")
    return
  }

  history.keep(room)
}
