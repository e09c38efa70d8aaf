// The drag that's under way, in the room or from the shelf. It changes only a draft of the room. A
// drag either *ends*, and its draft is saved, or is *called off*, and its draft is thrown away.
import ../rules/furniture { Kind }
import ../rules/gesture { Subject }
import ../rules/placement { Placement }
import ../rules/room { Room }
import ./history
import ./saves
import ./selection

// The room as it would be if the drag ended now. An edit starts from this, and so ends the drag
// where it is.
pub var draft: Room? = none

// What's in hand from the shelf. It's in the draft only while the pointer is over the room.
pub var carried: Kind? = none

pub fn begin() { @draft = saves.room }

// An elephant that wouldn't fit stays where it last did.
pub fn place(dragged: Subject, placement: Placement) {
  if edit @draft is some(draft) { _ = dragged.place_in(edit draft, placement) }
}

pub fn end() { history.keep(@draft else return) }

// What's carried stays in hand, and shows again when the pointer next moves.
pub fn call_off() { @draft = none }

// Leaves no draft, and nothing in hand.
pub fn forget() {
  @draft = none
  @carried = none
}

pub fn carry(kind: Kind) { @carried = kind }

// Shows what's being carried at this place in the room, or takes it out of the room.
pub fn show_carried(spot: Placement?) {
  kind = @carried else return
  placement = spot else return call_off()
  selection.clear()
  begin()
  if edit @draft is some(draft) { draft.add(kind, placement) }
}
