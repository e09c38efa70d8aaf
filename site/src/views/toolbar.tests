import test_tabs { BrowserTab, css, open_tab }
import ../helpers {
  bookcase_by_front_leg, drawn_kinds, move_to, open_with, placed, press_at, room_of, traced_numbers,
}
import ../rules/placement { Placement }

with test_tabs

const spot = Placement { x: 8000, y: 1500, turn: 10 }

fn open_with_selected_cat() -> BrowserTab {
  tab = open_with(room_of([(:cat, spot)]))
  tab.press("n")
  tab
}

test "a button and its key change the piece in the same way" {
  (label, key, expected) = each(
    ("Turn left", "q", Placement { ..spot, turn: 5 }),
    ("Turn right", "e", Placement { ..spot, turn: 15 }),
    ("Smaller", "-", Placement { ..spot, size: 95 }),
    ("Larger", "=", Placement { ..spot, size: 105 }),
    ("Flip", "f", Placement { ..spot, turn: -10, is_flipped: true }),
  )
  tab = open_with_selected_cat()
  tab.click(label)
  expect placed(tab) == expected
  expect tab.texts(css("#stance")) == ["{expected.size}% size, turned {expected.turn}°"]
  tab.press("ctrl+z")
  expect placed(tab) == spot
  tab.press(key)
  expect placed(tab) == expected
}

test "the arrows nudge a piece, and go further with Shift" {
  (key, x, y) = each(("left", -1, 0), ("right", 1, 0), ("up", 0, -1), ("down", 0, 1))
  tab = open_with_selected_cat()
  tab.press(key)
  tab.press("shift+{key}")
  expect placed(tab) == Placement { ..spot, x: 8000 + 220 * x, y: 1500 + 220 * y }
}

test "a piece in front hides a traced edge, until it's sent to the back" {
  tab = open_with(room_of([
    bookcase_by_front_leg,
    (:rug, Placement { x: 3900, y: 4400, size: 200 }),
  ]))
  expect not traced_numbers(tab).has("34")
  tab.press("n")
  tab.click("Send to the back")
  expect drawn_kinds(tab) == ["rug", "bookcase"] and traced_numbers(tab).has("34")
  tab.click("Bring to the front")
  expect drawn_kinds(tab) == ["bookcase", "rug"] and not traced_numbers(tab).has("34")
}

test "Snap traces what a piece was close to, or says why it can't" {
  tab = open_with(room_of([(:arc_lamp, Placement { x: 6280, y: 3380 }), (:cat, spot)]))
  expect traced_numbers(tab) == []
  tab.press("n")
  tab.click("Snap")
  expect tab.has_text(css(".toasts"), "There's no better fit nearby.") and tab.is_disabled("Undo")
  tab.press("n")
  tab.click("Snap")
  expect ["16", "17", "18", "19", "20"].all(number => traced_numbers(tab).has(number))
}

test "a duplicate is selected, and removing twice removes only that one" {
  tab = open_with_selected_cat()
  tab.click("Duplicate")
  expect placed(tab, layer: 1) == Placement { ..spot, x: 8400 }
  tab.click("Remove")
  tab.press("delete")
  expect drawn_kinds(tab) == ["cat"] and placed(tab) == spot
  tab.press("ctrl+z")
  expect drawn_kinds(tab) == ["cat", "cat"]
}

test "N goes through the pieces from the front, and Escape lets go" {
  tab = open_with(room_of([(:sofa, spot), (:cat, spot)]))
  for name in ["Cat", "Sofa", "Cat"] {
    tab.press("n")
    expect tab.texts(css(".toolbar h2")) == [name]
  }

  tab.press("escape")
  expect tab.count(css(".toolbar h2")) == 0
}

test "Escape in the middle of a drag puts the piece back for good" {
  tab = open_with(room_of([bookcase_by_front_leg]))
  press_at(tab, 3000.0, 3000.0)
  move_to(tab, 1000.0, 1500.0)
  tab.press("escape")
  move_to(tab, 1200.0, 1500.0)
  tab.pointer_up()
  expect traced_numbers(tab).size == 5 and tab.is_disabled("Undo")
}

test "a piece that's removed in the middle of a drag stays removed" {
  tab = open_with(room_of([bookcase_by_front_leg]))
  press_at(tab, 3000.0, 3000.0)
  move_to(tab, 1000.0, 1500.0)
  tab.press("delete")
  move_to(tab, 1200.0, 1500.0)
  tab.pointer_up()
  expect drawn_kinds(tab) == []
}

test "a piece that's sent to the back in the middle of a drag stays where it was dragged" {
  tab = open_with(room_of([(:cat, spot), bookcase_by_front_leg]))
  press_at(tab, 3000.0, 3000.0)
  move_to(tab, 1000.0, 1500.0)
  tab.press("[")
  tab.pointer_up()
  expect drawn_kinds(tab) == ["bookcase", "cat"] and placed(tab).x < 1300
}

test "the help lists the keys, which do nothing while it's open" {
  tab = open_with_selected_cat()
  tab.click("How to play")
  expect tab.has_text(css("dl.shortcuts"), "Turn left")
  tab.press("delete")
  tab.click("Close")
  expect drawn_kinds(tab) == ["cat"] and tab.count(css("dialog")) == 0
}
