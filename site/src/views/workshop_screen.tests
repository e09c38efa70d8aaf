import random
import test_tabs { css, open_tab }
import ../helpers {
  barely_finished, bookcase_by_front_leg, drawn_kinds, example_id, link_code, open_with, room_in,
  saved_room, traced_numbers,
}
import ../rules/elephant
import ../rules/furniture { Kind }
import ../rules/placement { Placement }
import ../rules/puzzle { Puzzle }
import ../rules/room { Room }

with test_tabs

test "a suggested piece traces more, is selected, and can be undone" {
  tab = open_with(Room.furnished([bookcase_by_front_leg]))
  tab.click("Suggest a piece")
  expect traced_numbers(tab).size > 5 and drawn_kinds(tab).size == 2
  expect tab.count(css(".selection")) == 1
  tab.click("Undo")
  expect drawn_kinds(tab) == ["bookcase"]
}

test "a new room has the chosen elephant and no furniture, and Undo brings the old one back" {
  tab = open_with(Room.furnished([bookcase_by_front_leg]))
  tab.click("New room")
  expect tab.has_text(css("dialog"), "until you leave the page, or change the room in another tab")
  tab.click("Cancel")
  expect drawn_kinds(tab) == ["bookcase"]

  tab.click("New room")
  tab.click("Face the other way")
  tab.click("Sitting")
  expect drawn_kinds(tab) == [] and tab.attribute(css(".guide-eye"), "cx") == "6260"
  tab.click("Undo")
  expect drawn_kinds(tab) == ["bookcase"] and tab.attribute(css(".guide-eye"), "cx") == "3120"
}

test "a full room says so, and takes no more" {
  tab = open_with(Room.furnished(List.filled(60, (:books, Placement { x: 500, y: 6000 }))))
  tab.click(each("Add sofa", "Suggest a piece"))
  expect tab.is_visible("The room is full at 60 pieces. Remove one first.")
  expect tab.count(css(".piece")) == 60 and tab.is_disabled("Undo")
}

test "a hidden piece isn't drawn, traces nothing and covers nothing" {
  var room =
    Room.furnished([bookcase_by_front_leg, (:sofa, Placement { x: 3200, y: 3900, size: 200 })])
  expect traced_numbers(open_with(room)) != ["8", "9", "33", "34", "35"]

  room.set_hidden(2, true)
  tab = open_with(room)
  expect drawn_kinds(tab) == ["bookcase"] and traced_numbers(tab) == ["8", "9", "33", "34", "35"]

  room.set_hidden(1, true)
  bare = open_with(room)
  expect drawn_kinds(bare) == [] and bare.texts(css("#traced, #innocence")) == ["0 of 43"]
}

// Undo is here twice, so that the room often comes back to where it can be finished.
const keys = ["n", "shift+left", "[", "]", "backspace", "v", "ctrl+z", "ctrl+z", "ctrl+shift+z"]

test "after random keys, the picture, the score and Finish are those of the saved room" {
  set_time_limit(120s)
  var rng = random.new(each(0..12))

  // There's no stretch to spare, and the two pieces in front each trace some.
  var start = barely_finished()
  for kind in [Kind.books, :swan_lamp] { start.restack(example_id(kind), start.pieces.size) }
  tab = open_with(start)
  tab.press("n")
  for _ in 0..12 {
    tab.press(keys[rng.below(keys.size)])
    room = saved_room(tab)
    expect drawn_kinds(tab) == room.shown().map(piece => Text(piece.kind.name))
    expect traced_numbers(tab) == elephant.credited(room).map(number => "{number}")
    expect tab.is_enabled("Finish") == (Puzzle.of(room) is not none)
  }

  if tab.is_enabled("Finish") {
    tab.click("Finish")
    expect room_in(link_code(tab)).picture() == saved_room(tab).picture()
  }
}
