import test_tabs { css, open_tab }
import ../helpers { drawn_kinds, open_with, placed, room_of }
import ../rules/placement { Placement }

with test_tabs

const odd_room = room_of([
  (:sofa, Placement { x: 7700, y: 1000, turn: 12 }),
  (:clock, Placement { x: 1000, y: 1000, size: 60 }),
  (:cat, Placement { x: 1000, y: 5600 }),
])

test "an empty room has no score for innocence, and nothing to list" {
  tab = open_tab("/")
  expect tab.texts(css("#impression, #innocence, #corners")) == ["No furniture to suspect yet."]
  tab.click("In the room (0)")
  expect tab.is_visible("There's nothing in the room yet, except the obvious.")
}

test "each piece is listed with its doubts, and the room gets their average" {
  tab = open_with(odd_room)
  tab.click("In the room (3)")
  expect tab.texts(css(".entry .number")) == ["100%", "85%", "40%"]
  expect tab.texts(css(".entry .remarks")) == [
    "It looks right at home.",
    "It's oddly small.",
    "It's floating above the floor, and at a funny angle.",
  ]

  // The average is 75, and nothing is in the bottom right corner.
  expect tab.texts(css("#impression, #innocence")) == ["An eyebrow is raised.", "70%"]
  expect tab.texts(css("#corners")) == ["It loses 5 points for 1 bare corner."]
  expect (tab.attribute(css(".gauge div"), "style") else "").contains("70%")
}

test "a piece can be chosen from the list, and mending it raises the score" {
  tab = open_with(odd_room)
  tab.click("In the room (3)")
  tab.click(css(".entry", showing: "Clock"))
  expect tab.texts(css(".toolbar .remarks")) == ["It's oddly small."]
  tab.click("Larger")
  tab.click("Larger")
  expect tab.texts(css(".toolbar .remarks")) == ["It looks right at home."]
  expect tab.texts(css("#innocence")) == ["75%"]
}

test "the list restacks by the keys, which don't nudge the selected piece meanwhile" {
  tab = open_with(odd_room)
  tab.press("n")
  tab.press_in("Furniture", "right")
  tab.press_in("Move Cat", "space")
  tab.press("down")
  tab.press("space")
  expect drawn_kinds(tab) == ["sofa", "cat", "clock"]
  expect placed(tab, layer: 1) == Placement { x: 1000, y: 5600 }
}

test "a piece that's dropped at the end of the list goes to the very back" {
  tab = open_with(odd_room)
  tab.click("In the room (3)")
  tab.press_in("Move Cat", "space")
  tab.press("down")
  tab.press("down")
  tab.press("space")
  expect drawn_kinds(tab) == ["cat", "sofa", "clock"]
}
