import random
import test_tabs { open_tab }
import ../helpers { bookcase_by_front_leg, drawn_kinds, open_with, saved_room }

with test_tabs

test "furniture is added in front, can be undone and redone, and outlasts a reload" {
  tab = open_tab("/")
  expect tab.is_disabled("Undo") and tab.is_disabled("Redo")
  tab.click("Add sofa")
  tab.click("Add cat")
  tab.click("Undo")
  expect drawn_kinds(tab) == ["sofa"]
  tab.click("Redo")
  tab.reload()
  expect drawn_kinds(tab) == ["sofa", "cat"]
}

test "two tabs share the room, and Undo doesn't erase the other one's work" {
  first = open_tab("/")
  second = open_tab("/")
  first.click("Add sofa")
  second.click("Add cat")
  expect drawn_kinds(first) == ["sofa", "cat"]
  expect first.is_disabled("Undo")
}

test "Undo still brings the old room back after an arrow key has been held for seven seconds" {
  set_time_limit(120s)
  tab = open_with(Room.furnished([bookcase_by_front_leg]))
  tab.click("New room")
  tab.click("Sitting")
  tab.press_in("Add cat", "enter")
  tab.key_down("right")
  for _ in 0..210 { tab.key_repeat("right") }
  tab.key_up("right")
  while tab.is_enabled("Undo") { tab.press("ctrl+z") }
  expect drawn_kinds(tab) == ["bookcase"]
}

test "Undo goes back through every room of a long sitting" {
  set_time_limit(5m)
  var rng = random.new(1), rooms: List<Room> = [Room.furnished([bookcase_by_front_leg])]
  tab = open_with(rooms[0])
  edits = ["left", "shift+up", "shift+down", "e", "-", "=", "f", "n", "["]
  for step in 0..1500 {
    if step % 500 == 0 {
      tab.click("New room")
      tab.click("Sitting")
    } else if step % 250 == 1 {
      tab.press_in("Add book pile", "enter")
    } else {
      tab.press(edits[rng.below(edits.size)])
    }

    if saved_room(tab) != rooms.last() { rooms.push(saved_room(tab)) }
  }

  expect rooms.size > 1000
  for room in reverse rooms[..rooms.size - 1] {
    tab.press("ctrl+z")
    expect saved_room(tab) == room
  }

  expect tab.is_disabled("Undo")
}
