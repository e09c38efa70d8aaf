import test_tabs { BrowserTab, css, open_tab }
import ../helpers {
  bookcase_by_front_leg, drawn_kinds, is_elephant_selected, open_with, open_with_elephant, placed,
  press_times, saved_room, size_and_turn, traced_numbers,
}
import ../rules/example { parlor }
import ../rules/placement { Placement }
import ../rules/pose { Pose }
import ../rules/room { Room }

with test_tabs

const spot = Placement { x: 8000, y: 1500, turn: 10 }

fn open_with_selected_cat() -> BrowserTab {
  tab = open_with(Room.furnished([(:cat, spot)]))
  tab.press("n")
  tab
}

test "a button and its key change the piece in the same way" {
  (label, key, expected) = each(
    ("Turn left", "q", Placement { ..spot, turn: 5 }),
    ("Turn right", "e", Placement { ..spot, turn: 15 }),
    ("Smaller", "-", Placement { ..spot, size: 95 }),
    ("Larger", "=", Placement { ..spot, size: 105 }),
    ("Flip", "f", Placement { ..spot, turn: -10, is_flipped: true }),
  )
  tab = open_with_selected_cat()
  tab.click(label)
  expect placed(tab) == expected
  expect size_and_turn(tab) == "{expected.size}% size, turned {expected.turn}°"
  tab.press("ctrl+z")
  expect placed(tab) == spot
  tab.press(key)
  expect placed(tab) == expected
}

test "the arrows nudge a piece, and go further with Shift" {
  (key, x, y) = each(("left", -1, 0), ("right", 1, 0), ("up", 0, -1), ("down", 0, 1))
  tab = open_with_selected_cat()
  tab.press(key)
  tab.press("shift+{key}")
  expect placed(tab) == Placement { ..spot, x: 8000 + 220 * x, y: 1500 + 220 * y }
}

test "a piece in front covers a traced edge, until it's sent to the back" {
  tab = open_with(Room.furnished([
    bookcase_by_front_leg,
    (:rug, Placement { x: 3900, y: 4400, size: 200 }),
  ]))
  expect not traced_numbers(tab).has("34")
  tab.press("n")
  tab.click("Send to the back")
  expect drawn_kinds(tab) == ["rug", "bookcase"] and traced_numbers(tab).has("34")
  tab.click("Bring to the front")
  expect drawn_kinds(tab) == ["bookcase", "rug"] and not traced_numbers(tab).has("34")
}

test "Snap traces what a piece was close to, or says why it can't" {
  tab = open_with(Room.furnished([(:arc_lamp, Placement { x: 6280, y: 3380 }), (:cat, spot)]))
  expect traced_numbers(tab) == []
  tab.press("n")
  tab.click("Snap")
  expect tab.has_text(css(".toasts"), "There's no better fit nearby.") and tab.is_disabled("Undo")
  tab.press("n")
  tab.click("Snap")
  expect ["16", "17", "18", "19", "20"].all(number => traced_numbers(tab).has(number))
}

test "a duplicate is selected, and removing twice removes only that one" {
  tab = open_with_selected_cat()
  tab.click("Duplicate")
  expect placed(tab, layer: 1) == Placement { ..spot, x: 8400 }
  tab.click("Remove")
  tab.press("delete")
  expect drawn_kinds(tab) == ["cat"] and placed(tab) == spot
  tab.press("ctrl+z")
  expect drawn_kinds(tab) == ["cat", "cat"]
}

test "the elephant takes a piece's keys and steps, and the furniture stays where it is" {
  start = Pose { turn: 10, size: 80 }
  var room = Room(start)
  room.add(:cat, spot)
  tab = open_with_elephant(room)
  for (key, expected) in [
    ("left", Pose { ..start, x: 4780 }),
    ("down", Pose { ..start, y: 3220 }),
    ("shift+right", Pose { ..start, x: 5000 }),
    ("shift+up", Pose { ..start, y: 3000 }),
    ("q", Pose { ..start, turn: 5 }),
    ("shift+e", Pose { ..start, turn: 11 }),
    ("=", Pose { ..start, size: 85 }),
    (",", Pose { ..start, size: 79 }),
    ("f", Pose { ..start, turn: -10, is_mirrored: true }),
  ] {
    tab.press(key)
    expect saved_room(tab).pose == expected and saved_room(tab).pieces == room.pieces
    tab.press("ctrl+z")
    expect saved_room(tab) == room
    tab.press("ctrl+shift+z")
    expect saved_room(tab).pose == expected
    tab.press("ctrl+z")
  }
}

test "the elephant can't be removed, duplicated or restacked" {
  tab = open_with_selected_cat()
  tab.click("Move the elephant")
  for key in ["backspace", "delete", "d", "[", "]"] { tab.press(key) }
  expect is_elephant_selected(tab) and tab.is_disabled("Undo")
  for label in ["Remove", "Duplicate", "Send to the back", "Bring to the front"] {
    expect not tab.is_visible(label)
  }
}

test "the elephant stops at the margin, and a move that changes nothing is no step for Undo" {
  tab = open_with_elephant(Room())
  press_times(tab, "shift+left", 7)
  expect saved_room(tab).pose == Pose { x: 3400 }
  tab.press("shift+left")
  expect saved_room(tab).pose == Pose { x: 3240 }
  tab.press("shift+left")
  expect saved_room(tab).pose == Pose { x: 3240 }
  tab.click("Undo")
  expect saved_room(tab).pose == Pose { x: 3400 }
}

test "a size or a turn shifts the elephant in, or else the page says that it wouldn't fit" {
  tab = open_with_elephant(Room())
  for _ in 0..7 { tab.click("Larger") }
  expect saved_room(tab).pose == Pose { size: 135 }
  for _ in 0..2 {
    tab.click("Larger")
    expect saved_room(tab).pose == Pose { y: 3120, size: 140 }
  }

  tab.click("Turn right")
  turned = saved_room(tab).pose
  expect turned == Pose { y: turned.y, turn: 5, size: 140 } and (turned.y - 2880).abs() <= 10
  expect not tab.has_text(css("body"), "wouldn't fit")
  if each(false, true) { tab.press("e") } else { tab.click("Turn right") }
  expect tab.has_text(css(".toasts"), "wouldn't fit") and saved_room(tab).pose == turned
  tab.click("Undo")
  tab.click("Undo")
  expect saved_room(tab).pose == Pose { size: 135 }

  for _ in 0..20 { tab.click("Smaller") }
  expect size_and_turn(tab) == "60% size, turned 0°"
}

test "the guide and the count follow the elephant as it's flipped away from a shelf" {
  var room = Room(Pose { size: 60, turn: 90 })
  room.add(:shelf, Placement { x: 3380, y: 2880, turn: 90, size: 50 })
  tab = open_with_elephant(room)
  expect traced_numbers(tab) == ["32"] and tab.texts(css("#traced")) == ["1 of 43"]
  expect tab.attribute(css(".traced text"), "x") == "3330"
  tab.click("Flip")
  expect size_and_turn(tab) == "60% size, turned -90°" and tab.texts(css("#traced")) == ["0 of 43"]
  expect tab.attribute(css(".stretch:nth-of-type(32) text"), "x") == "6270"
  expect saved_room(tab).pieces == room.pieces
}

test "New room starts the elephant afresh, and Undo brings its placing back" {
  pose = Pose { x: 7000, y: 4200, turn: 40, size: 60 }
  tab = open_with_elephant(Room(pose))
  tab.click("New room")
  tab.click("Strolling")
  expect saved_room(tab) == Room() and not is_elephant_selected(tab)
  tab.click("Undo")
  expect saved_room(tab).pose == pose
}

test "Snap brings a nudged elephant back onto the example's furniture, which never moves" {
  tab = open_with_elephant(parlor)
  expect tab.texts(css("#traced")) == ["42 of 43"]
  press_times(tab, "right", 5)
  press_times(tab, "down", 3)
  nudged = saved_room(tab)
  expect nudged.pose == Pose { x: 4900, y: 3260 } and nudged.pieces == parlor.pieces
  expect traced_numbers(tab).size < 25 and tab.is_disabled("Finish")

  tab.click("Snap")
  expect traced_numbers(tab).size >= 39 and tab.is_enabled("Finish")
  expect saved_room(tab).pieces == parlor.pieces and is_elephant_selected(tab)
  tab.click("Undo")
  expect saved_room(tab) == nudged
}

test "Snap says so if there's nothing to ease the elephant onto" {
  tab = open_with_elephant(Room())
  tab.press("s")
  expect tab.has_text(css(".toasts"), "There's no better fit nearby.") and tab.is_disabled("Undo")
}
