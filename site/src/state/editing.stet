// The ways of changing the workshop's room, each of which is one step for Undo.
import widgets/toasts
import ../rules/fitting
import ../rules/furniture { Kind }
import ../rules/hint
import ../rules/placement { Placement }
import ../rules/room { Room, most_pieces }
import ./drag
import ./history
import ./workshop

// How far to the side a duplicate appears.
const duplicate_offset = 400

pub fn add(kind: Kind, placement: Placement) {
  var changed = copy workshop.room
  id = changed.add(kind, placement) else return say_full()
  history.keep(changed)
  workshop.select(id)
}

pub fn add_hint() {
  if workshop.room.is_full() { return say_full() }
  found = hint.find(workshop.room, Random.below(1_000_000)) else {
    toasts.show("Nothing turned up that time. Try again, or move what's in the way.")
    return
  }

  history.keep(found.room)
  workshop.select(found.id)
}

fn say_full() {
  toasts.show("The room is full at {most_pieces} pieces. Remove one first.")
}

fn change(make_change: fn(edit Room)) {
  var changed = copy workshop.room
  make_change(edit changed)
  history.keep(changed)
}

pub fn restack(id: Int, layer: Int) { change(room => room.restack(id, layer)) }

pub fn set_hidden(id: Int, is_hidden: Bool) { change(room => room.set_hidden(id, is_hidden)) }

// The rest act on what's selected, and do nothing if nothing is.

pub fn adjust(adjusted: fn(Placement) -> Placement) {
  if workshop.is_elephant_selected { return place_elephant(adjusted(workshop.pose.placement())) }
  piece = workshop.selected else return
  change(room => room.place(piece.id, adjusted(piece.placement)))
}

fn place_elephant(wanted: Placement) {
  pose = workshop.pose.placed(wanted) else {
    toasts.show("The elephant wouldn't fit in the picture that way.")
    return drag.end()
  }

  change(room => room.place_elephant(pose))
}

pub fn snap() {
  if workshop.is_elephant_selected { return snap_elephant() }
  piece = workshop.selected else return
  snapped = fitting.snap(workshop.room, piece.id) else {
    toasts.show("There's no better fit nearby. Bring an edge close to a stretch that isn't green.")
    return
  }

  history.keep(snapped)
}

fn snap_elephant() {
  snapped = fitting.snap_elephant(workshop.room) else {
    toasts.show("There's no better fit nearby. Bring the outline close to the furniture's edges.")
    return
  }

  history.keep(snapped)
}

pub fn duplicate() {
  piece = workshop.selected else return
  add(piece.kind, piece.placement.moved_by(duplicate_offset, 0))
}

pub fn remove() {
  piece = workshop.selected else return
  change(room => room.remove(piece.id))
}
