import test_tabs { css, open_tab }
import ../helpers {
  drawn_kinds, is_elephant_selected, open_with, open_with_elephant, press_times, saved_room,
  selected_name, size_and_turn,
}
import ../rules/placement { Placement }
import ../rules/pose { Pose }
import ../rules/room { Room }

with test_tabs

const spot = Placement { x: 8000, y: 1500, turn: 10 }

test "N goes through the pieces from the front, and Escape lets go" {
  tab = open_with(Room.furnished([(:sofa, spot), (:cat, spot)]))
  for name in ["Cat", "Sofa", "Cat"] {
    tab.press("n")
    expect selected_name(tab) == name
  }

  tab.press("escape")
  expect selected_name(tab) is none
}

test "with no piece to select, N keeps the elephant selected, but forgets a removed piece" {
  tab = open_tab("/")
  for step in ["Add cat", "Remove"] { tab.click(step) }
  tab.press("n")
  tab.click("Undo")
  expect drawn_kinds(tab) == ["cat"] and selected_name(tab) is none

  tab.click("Redo")
  for key in ["m", "n"] { tab.press(key) }
  expect is_elephant_selected(tab)
}

test "Undo brings a removed piece back selected, unless the selection has changed since" {
  (key, name) = each((none, some("Cat")), (some("m"), some("Elephant")), (some("n"), some("Sofa")))
  tab = open_tab("/")
  for step in ["Add sofa", "Add cat", "Remove"] { tab.click(step) }
  expect selected_name(tab) is none
  if key is some(pressed) { tab.press(pressed) }
  tab.click("Undo")
  expect drawn_kinds(tab) == ["sofa", "cat"] and selected_name(tab) == name
}

test "Move the elephant selects it in place of any piece, and shows the guide" {
  tab = open_with(Room.furnished([(:cat, spot)]))
  tab.press("n")
  tab.press("g")
  if each(false, true) { tab.press("m") } else { tab.click("Move the elephant") }
  expect selected_name(tab) == "Elephant" and size_and_turn(tab) == "100% size, turned 0°"
  expect tab.count(css(".guide")) == 1 and tab.is_disabled("Undo")
}

test "Escape, Done, selecting a piece and turning off the guide each let go of the elephant" {
  tab = open_with_elephant(Room.furnished([(:cat, spot)]))
  match each("escape", "Done", "n", "g", "Add sofa", "Suggest a piece") {
    "escape" => tab.press("escape")
    "n" => tab.press("n")
    "g" => press_times(tab, "g", 2)
    label => tab.click(label)
  }

  tab.press("shift+left")
  expect not is_elephant_selected(tab) and saved_room(tab).pose == Pose {}

  // The keys still work, even if the button that had the focus has gone.
  tab.press("m")
  expect is_elephant_selected(tab)
}
