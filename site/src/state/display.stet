// How the room is displayed: in the workshop, with or without its guide, or as a finished picture.
import ../rules/puzzle { Puzzle }
import ./drag
import ./selection
import ./workshop

pub var is_guide_on = true

pub fn turn_guide_on() { @is_guide_on = true }

// The elephant can't stay selected without its guide.
pub fn toggle_guide() {
  if selection.subject is some(:elephant(_)) { selection.clear() }
  @is_guide_on = not @is_guide_on
}

// The picture as it was when the player finished it, for as long as they're looking at it.
pub var finished: Puzzle? = none

// A drag that's under way ends where it is, since that's the room for which Finish was offered.
pub fn finish() {
  selection.clear()
  drag.end()
  @finished = Puzzle.of(workshop.room)
}

pub fn return_to_workshop() { @finished = none }
