import json
import test_tabs { BrowserTab, css, open_tab }
import ../helpers { move_to, open_with, placed, press_at, saved_room, selected_name }
import ../rules/furniture { Kind }
import ../rules/placement { Placement }
import ../rules/room { Room }

with test_tabs

// Drags an arc lamp to near the elephant's back, and presses the command's key for it.
fn drag_and_run(tab: BrowserTab, command: Command, is_from_shelf: Bool, drops_first: Bool) -> Room {
  cat = (Kind.cat, Placement { x: 900, y: 5500 })
  lamp = (Kind.arc_lamp, Placement { x: 8000, y: 3000 })
  tab.store(
    :unsent,
    "room",
    json.encode(if is_from_shelf { Room.furnished([cat]) } else { Room.furnished([cat, lamp]) }),
  )

  // The last command may have selected the elephant, which would take the drag.
  tab.press("escape")
  if is_from_shelf {
    tab.hover("Add arc lamp")
    tab.pointer_down()
    move_to(tab, 9000.0, 3000.0)
    move_to(tab, 6280.0, 3380.0)
  } else {
    press_at(tab, 8800.0, 4760.0)
    move_to(tab, 7080.0, 5140.0)
  }

  if drops_first { tab.pointer_up() } else if is_from_shelf { tab.press("n") }
  expect selected_name(tab) == "Arc lamp"
  tab.press(command.keys)
  if not drops_first { tab.pointer_up() }

  // A suggestion is random, so only the other pieces can be compared.
  var room = saved_room(tab)
  if command == :hint { room.remove(3) }
  room
}

test "a key in the middle of a drag does what it would just after the drop" {
  set_time_limit(5m)
  is_from_shelf = each(false, true)
  tab = open_tab("/")

  // These three take things back, and that includes the drag.
  for command in Command.all.filter(it => it is not :escape | :undo | :redo) {
    expect (command, drag_and_run(tab, command, is_from_shelf, false).pieces)
      == (command, drag_and_run(tab, command, is_from_shelf, true).pieces)
  }
}

// Where each of the listed keys would put this piece.
fn after_each_key(kind: Kind, placement: Placement) -> List<Placement> {
  Command.all.filter(it => it.needs != :nothing and it != :remove).map(command => {
    tab = open_with(Room.furnished([(kind, placement)]))
    tab.press("n")
    tab.press(command.keys)
    placed(tab)
  })
}

test "the keys can straighten a window that Snap has left leaning" {
  set_time_limit(120s)
  leaning = Placement { x: 8000, y: 1500, turn: 1 }
  expect after_each_key(:window, leaning).any(it => it.turn % 5 == 0)
}

test "the keys can reach every turn and size that the handles can" {
  set_time_limit(120s)
  start = Placement { x: 8000, y: 1500, turn: 17, size: 83 }
  reached = after_each_key(:cat, start)
  for step in [-1, 1] {
    expect reached.has(start.turned_by(step)) and reached.has(start.sized(start.size + step))
  }
}
