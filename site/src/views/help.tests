import test_tabs { css, open_tab }
import ../helpers { drawn_kinds, open_with }
import ../rules/placement { Placement }
import ../rules/room { Room }

with test_tabs

test "How to play explains what traces, placing the elephant and the eye, and lists the keys" {
  tab = open_tab("/")
  tab.click("How to play")
  expect tab.has_text(css("dialog ol"), "Dots and corners don't count")
  expect tab.has_text(css("dialog ol"), "Choose where it hides.")
  expect tab.has_text(css("dialog ol"), "eye beside a piece to hide it")
  for label in ["Turn left", "Move the elephant", "Hide"] {
    expect tab.has_text(css("dialog dl.shortcuts"), label)
  }
}

test "the keys do nothing while How to play is open" {
  tab = open_with(Room.furnished([(:cat, Placement { x: 8000, y: 1500 })]))
  tab.press("n")
  tab.click("How to play")
  tab.press("delete")
  tab.click("Close")
  expect drawn_kinds(tab) == ["cat"] and tab.count(css("dialog")) == 0
}
