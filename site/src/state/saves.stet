// The room as the browser keeps it, and the warning for when it can't be read.
import storage
import ../rules/room { Room }
import ./history

// This area outlasts a crash of the browser.
live saved =
  storage.slot("room", Room(), area: :unsent, on.outside_change: history.follow_other_tab())

// The first version saved the room here. It stands in until the player changes it.
live first_saved = storage.slot("room", Room(), on.outside_change: history.follow_other_tab())

pub live room = @saved.found else @first_saved.value

pub fn write(take changed: Room) { @saved.set(changed) }

// Once there's a room in the newer slot, even one that's only in memory, neither save is missed.
live is_lost = @saved.found is none and (@saved.is_unreadable or @first_saved.is_unreadable)
var is_warning_dismissed = false
pub live shows_warning = @is_lost and not @is_warning_dismissed

pub fn dismiss_warning() { @is_warning_dismissed = true }
