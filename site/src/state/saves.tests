import json
import test_tabs { css, open_blank_tab, open_tab }
import ../helpers { bookcase_by_front_leg, drawn_kinds, open_with, traced_numbers }
import ../rules/pen
import ../rules/placement { Placement }

with test_tabs

test "a room that the first version saved is still there, and can be changed and emptied" {
  tab = open_blank_tab()
  tab.store(:local, "room", json.encode(Room.furnished([bookcase_by_front_leg])))
  tab.visit("/")
  tab.click("Add cat")
  tab.reload()
  expect drawn_kinds(tab) == ["bookcase", "cat"]
  tab.click("New room")
  tab.click("Strolling")
  tab.reload()
  expect drawn_kinds(tab) == []
}

test "a save from before pieces could be hidden opens with all of them shown" {
  tab = open_tab("/")
  placement = `{"x":900,"y":5500,"turn":0,"size":100,"is_flipped":false}`
  tab.store(
    :unsent,
    "room",
    `{"pieces":[{"id":1,"kind":"cat","placement":` + placement + `}],"next_id":2}`,
  )
  tab.reload()
  expect drawn_kinds(tab) == ["cat"]
}

test "a room that was saved with a stretch of buttons keeps its pieces, and loses the stretch" {
  buttons = Room.furnished([(:armchair, Placement { x: 2526, y: 4147, size: 50, turn: -177 })])
  tab = open_with(buttons)
  expect tab.texts(css("#traced")) == ["0 of 43"] and traced_numbers(tab) == []
  expect tab.attribute(css(".piece > :first-child"), "d")
    == pen.svg_path(buttons.picture()[0].points)
}

test "a damaged save gives an empty room, and a full disk doesn't stop play" {
  tab = open_tab("/")
  tab.store(:unsent, "room", `{"pieces":[{"id":1,"kind":"piano"}]}`)
  tab.reload()
  expect drawn_kinds(tab) == []
  tab.set_storage_full(true)
  tab.click("Add sofa")
  tab.click("Add cat")
  expect drawn_kinds(tab) == ["sofa", "cat"]
}
