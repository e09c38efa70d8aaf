import json
import random
import test_tabs { css, open_blank_tab, open_tab }
import ../helpers {
  barely_finished, bookcase_by_front_leg, drawn_kinds, example_id, link_code, move_to, open_with,
  press_at, room_in, saved_room, traced_numbers,
}
import ../rules/elephant
import ../rules/furniture { Kind }
import ../rules/pen
import ../rules/placement { Placement }
import ../rules/puzzle { Puzzle }
import ../rules/room { Room }

with test_tabs

test "furniture is added in front, can be undone and redone, and outlasts a reload" {
  tab = open_tab("/")
  expect tab.is_disabled("Undo") and tab.is_disabled("Redo")
  tab.click("Add sofa")
  tab.click("Add cat")
  tab.click("Undo")
  expect drawn_kinds(tab) == ["sofa"]
  tab.click("Redo")
  tab.reload()
  expect drawn_kinds(tab) == ["sofa", "cat"]
}

test "a room that was saved with a stretch of buttons keeps its pieces, and loses the stretch" {
  room = Room.furnished([(:armchair, Placement { x: 2526, y: 4147, size: 50, turn: -177 })])
  tab = open_with(room)
  expect tab.texts(css("#traced")) == ["0 of 43"] and traced_numbers(tab) == []
  expect tab.attribute(css(".piece > :first-child"), "d") == pen.svg_path(room.picture()[0].points)
}

test "a suggested piece traces more, is selected, and can be undone" {
  tab = open_with(Room.furnished([bookcase_by_front_leg]))
  tab.click("Suggest a piece")
  expect traced_numbers(tab).size > 5 and drawn_kinds(tab).size == 2
  expect tab.count(css(".selection")) == 1
  tab.click("Undo")
  expect drawn_kinds(tab) == ["bookcase"]
}

test "a new room has the chosen elephant and no furniture, and Undo brings the old one back" {
  tab = open_with(Room.furnished([bookcase_by_front_leg]))
  tab.click("New room")
  expect tab.has_text(css("dialog"), "until you leave the page, or change the room in another tab")
  tab.click("Cancel")
  expect drawn_kinds(tab) == ["bookcase"]

  tab.click("New room")
  tab.click("Face the other way")
  tab.click("Sitting")
  expect drawn_kinds(tab) == [] and tab.attribute(css(".guide-eye"), "cx") == "6260"
  tab.click("Undo")
  expect drawn_kinds(tab) == ["bookcase"] and tab.attribute(css(".guide-eye"), "cx") == "3120"
}

test "Undo still brings the old room back after an arrow key has been held for seven seconds" {
  set_time_limit(120s)
  tab = open_with(Room.furnished([bookcase_by_front_leg]))
  tab.click("New room")
  tab.click("Sitting")
  tab.press_in("Add cat", "enter")
  tab.key_down("right")
  for _ in 0..210 { tab.key_repeat("right") }
  tab.key_up("right")
  while tab.is_enabled("Undo") { tab.press("ctrl+z") }
  expect drawn_kinds(tab) == ["bookcase"]
}

test "a full room says so, and takes no more" {
  tab = open_with(Room.furnished(List.filled(60, (:books, Placement { x: 500, y: 6000 }))))
  tab.click(each("Add sofa", "Suggest a piece"))
  expect tab.is_visible("The room is full at 60 pieces. Remove one first.")
  expect tab.count(css(".piece")) == 60 and tab.is_disabled("Undo")
}

test "two tabs share the room, and Undo doesn't erase the other one's work" {
  first = open_tab("/")
  second = open_tab("/")
  first.click("Add sofa")
  second.click("Add cat")
  expect drawn_kinds(first) == ["sofa", "cat"]
  expect first.is_disabled("Undo")
}

test "a room that the first version saved is still there, and can be changed and emptied" {
  tab = open_blank_tab()
  tab.store(:local, "room", json.encode(Room.furnished([bookcase_by_front_leg])))
  tab.visit("/")
  tab.click("Add cat")
  tab.reload()
  expect drawn_kinds(tab) == ["bookcase", "cat"]
  tab.click("New room")
  tab.click("Strolling")
  tab.reload()
  expect drawn_kinds(tab) == []
}

test "a save from before pieces could be hidden opens with all of them shown" {
  tab = open_tab("/")
  placement = `{"x":900,"y":5500,"turn":0,"size":100,"is_flipped":false}`
  tab.store(
    :unsent,
    "room",
    `{"pieces":[{"id":1,"kind":"cat","placement":` + placement + `}],"next_id":2}`,
  )
  tab.reload()
  expect drawn_kinds(tab) == ["cat"]
}

test "a hidden piece isn't drawn, traces nothing and covers nothing" {
  var room =
    Room.furnished([bookcase_by_front_leg, (:sofa, Placement { x: 3200, y: 3900, size: 200 })])
  expect traced_numbers(open_with(room)) != ["8", "9", "33", "34", "35"]

  room.set_hidden(2, true)
  tab = open_with(room)
  expect drawn_kinds(tab) == ["bookcase"] and traced_numbers(tab) == ["8", "9", "33", "34", "35"]

  room.set_hidden(1, true)
  bare = open_with(room)
  expect drawn_kinds(bare) == [] and bare.texts(css("#traced, #innocence")) == ["0 of 43"]
}

test "a damaged save gives an empty room, and a full disk doesn't stop play" {
  tab = open_tab("/")
  tab.store(:unsent, "room", `{"pieces":[{"id":1,"kind":"piano"}]}`)
  tab.reload()
  expect drawn_kinds(tab) == []
  tab.set_storage_full(true)
  tab.click("Add sofa")
  tab.click("Add cat")
  expect drawn_kinds(tab) == ["sofa", "cat"]
}

// Undo is here twice, so that the room often comes back to where it can be finished.
const keys = ["n", "shift+left", "[", "]", "backspace", "v", "ctrl+z", "ctrl+z", "ctrl+shift+z"]

test "after random keys, the picture, the score and Finish are those of the saved room" {
  set_time_limit(120s)
  var rng = random.new(each(0..12))

  // There's no stretch to spare, and the two pieces in front each trace some.
  var start = barely_finished()
  for kind in [Kind.books, :swan_lamp] { start.restack(example_id(kind), start.pieces.size) }
  tab = open_with(start)
  tab.press("n")
  for _ in 0..12 {
    tab.press(keys[rng.below(keys.size)])
    room = saved_room(tab)
    expect drawn_kinds(tab) == room.shown().map(piece => Text(piece.kind.name))
    expect traced_numbers(tab) == elephant.credited(room).map(number => "{number}")
    expect tab.is_enabled("Finish") == (Puzzle.of(room) is not none)
  }

  if tab.is_enabled("Finish") {
    tab.click("Finish")
    expect room_in(link_code(tab)).picture() == saved_room(tab).picture()
  }
}

test "whatever interrupts a drag, the room that's shown afterward is the one that's saved" {
  set_time_limit(120s)
  interruption = each("the other list", "a dialog", "another screen")
  tab = open_with(Room.furnished([bookcase_by_front_leg]))
  if each(false, true) {
    press_at(tab, 3000.0, 3000.0)
  } else {
    tab.hover("Add cat")
    tab.pointer_down()
  }

  move_to(tab, 9000.0, 3000.0)
  move_to(tab, 1000.0, 1500.0)
  match interruption {
    "the other list" => tab.press_in("Furniture", "right")
    "a dialog" => tab.press_in("How to play", "enter")
    else => tab.visit("/#hunt=")
  }

  tab.pointer_up()
  if interruption == "another screen" { tab.back() }
  shapes = saved_room(tab).pieces.map(piece => pen.svg_path(piece.shapes()[0].points))
  expect tab.count(css(".piece")) == shapes.size
  for layer, path in shapes {
    expect tab.attribute(css(".piece:nth-child({layer + 1}) > :first-child"), "d") == path
  }
}

test "Undo goes back through every room of a long sitting" {
  set_time_limit(5m)
  var rng = random.new(1), rooms: List<Room> = [Room.furnished([bookcase_by_front_leg])]
  tab = open_with(rooms[0])
  edits = ["left", "shift+up", "shift+down", "e", "-", "=", "f", "n", "["]
  for step in 0..1500 {
    if step % 500 == 0 {
      tab.click("New room")
      tab.click("Sitting")
    } else if step % 250 == 1 {
      tab.press_in("Add book pile", "enter")
    } else {
      tab.press(edits[rng.below(edits.size)])
    }

    if saved_room(tab) != rooms.last() { rooms.push(saved_room(tab)) }
  }

  expect rooms.size > 1000
  for room in reverse rooms[..rooms.size - 1] {
    tab.press("ctrl+z")
    expect saved_room(tab) == room
  }

  expect tab.is_disabled("Undo")
}
