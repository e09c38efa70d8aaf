import test_tabs { BrowserTab, css, open_tab, wait }
import ../helpers {
  at, click_at, drawn_kinds, dresser, expect_only_furniture, open_list, open_with, placed, room_in,
  saved_room, selected_name, size_and_turn,
}
import ../rules/example { parlor }
import ../rules/furniture { Kind }
import ../rules/placement { Placement }
import ../rules/room { Room }

with test_tabs

const odd_room = Room.furnished([
  (:sofa, Placement { x: 7700, y: 1000, turn: 12 }),
  (:clock, Placement { x: 1000, y: 1000, size: 60 }),
  (:cat, Placement { x: 1000, y: 5600 }),
])

test "an empty room has no score for innocence, and nothing to list" {
  tab = open_tab("/")
  expect tab.texts(css("#impression, #innocence, #corners")) == ["No furniture to suspect yet."]
  tab.click("In the room (0)")
  expect tab.is_visible("There's nothing in the room yet, except the obvious.")
}

test "each piece is listed with its doubts, and the room gets their average" {
  tab = open_list(odd_room)
  expect tab.texts(css(".entry .number")) == ["100%", "85%", "40%"]
  expect tab.texts(css(".entry .remarks")) == [
    "It looks right at home.",
    "It's oddly small.",
    "It's floating above the floor, and at a funny angle.",
  ]

  // The average is 75, and nothing is in the bottom right corner.
  expect tab.texts(css("#impression, #innocence")) == ["An eyebrow is raised.", "70%"]
  expect tab.texts(css("#corners")) == ["It loses 5 points for 1 bare corner."]
  expect (tab.attribute(css(".gauge div"), "style") else "").contains("70%")
}

// Each row's remarks and score, from the front to the back.
fn rows(tab: BrowserTab) -> List<Text> { tab.texts(css(".entry :is(.remarks, .number)")) }

const at_home: List<Text> = ["It looks right at home.", "100%"]
const on_thin_air: List<Text> = ["It's standing on thin air.", "60%"]

test "a rug may reach 12 pixels up the wall, and a pendant may hang 12 under the ceiling" {
  (kind, placement, remark, percent) = each(
    (Kind.rug, at(7000, 4780), "It looks right at home.", "100%"),
    (Kind.rug, at(7000, 4770), "It's climbing the wall.", "60%"),
    (Kind.pendant, at(8500, 1000), "It looks right at home.", "100%"),
    (Kind.pendant, at(8500, 1010), "It's hanging from nothing.", "60%"),
  )
  expect rows(open_list(Room.furnished([(kind, placement)]))) == [remark, percent]
}

test "a piece is nearer only if it reaches more than 12 pixels lower" {
  (y, remark, percent) = each(
    (4620, "It looks right at home.", "100%"),
    (4630, "It's cutting through the dresser.", "60%"),
  )
  tab = open_list(Room.furnished([(:drawers, at(8200, y)), (:drawers, at(8700, 4500))]))
  expect rows(tab)[..2] == [remark, percent] and rows(tab)[2..] == at_home
}

test "of two pieces that are cut through, the one at the back is named" {
  lamp = (Kind.floor_lamp, at(8000, 4500))
  palm = (Kind.palm, at(8800, 5000))
  (back, front, name) = each((lamp, palm, "floor lamp"), (palm, lamp, "palm"))
  tab = open_list(Room.furnished([back, front, (:rug, at(7500, 5300))]))
  expect rows(tab)[..2] == ["It's cutting through the {name}.", "60%"]
  expect rows(tab)[2..] == at_home + at_home
}

test "a teapot stands on a sill or a dresser's top, but not on the sun or a drawer" {
  (code, x, y) =
    each(("AAACCocAD6AH0AC0G2QADnQFFAC0", 3700, 2920), ("AAACDmQABdwPoAC0G2QABdwPbgC0", 1500, 2790))
  tab = open_list(room_in(code))
  expect rows(tab) == on_thin_air + at_home

  var room = saved_room(tab)
  room.place(2, Placement { x, y })
  expect rows(open_list(room)) == at_home + at_home
}

test "a teapot doesn't stand on a shelf that's behind a curtain" {
  tab = open_list(room_in("AAADFEYAB9AH0AC0CIcAB9AJxAC0G2QAB9AGDgC0"))
  expect rows(tab)[..2] == on_thin_air
  tab.click("Hide curtain")
  expect rows(tab) == at_home + ["Hidden"] + at_home

  tab.click("Show curtain")
  tab.click(css(".entry", showing: "Curtain"))
  tab.click("Send to the back")
  expect rows(tab) == at_home + at_home + at_home
}

test "a rug, a painting or a mirror cuts through a thin piece that's nearer, until it's sent back" {
  (code, cutter, nearer, others) = each(
    ("AAACBGQAH0ARlAC0FWQAG1gUtAC0", "Rug", "floor lamp", at_home),
    ("AAACBGQABLAO2AC0EmQABLAOdAC0", "Painting", "floor lamp", at_home),
    ("AAADDWQAH0AR-AC0GmQAH0AMTgC0EFAAIGwKKAC0", "Mirror", "vase", at_home + at_home),
  )
  tab = open_list(room_in(code))
  expect rows(tab)[..2] == ["It's cutting through the {nearer}.", "60%"]
  expect rows(tab)[2..] == others

  tab.click(css(".entry", showing: cutter))
  tab.click("Send to the back")
  expect rows(tab) == others + at_home
}

test "a piece can be chosen from the list, and mending it raises the score" {
  tab = open_list(odd_room)
  tab.click(css(".entry", showing: "Clock"))
  expect tab.texts(css(".toolbar .remarks")) == ["It's oddly small."]
  tab.click("Larger")
  tab.click("Larger")
  expect tab.texts(css(".toolbar .remarks")) == ["It looks right at home."]
  expect tab.texts(css("#innocence")) == ["75%"]
}

test "the list restacks by the keys, which don't nudge the selected piece meanwhile" {
  tab = open_with(odd_room)
  tab.press("n")
  tab.press_in("Furniture", "right")
  tab.press_in("Move Cat", "space")
  tab.press("down")
  tab.press("space")
  expect drawn_kinds(tab) == ["sofa", "cat", "clock"]
  expect placed(tab, layer: 1) == Placement { x: 1000, y: 5600 }
}

test "a piece that's dropped at the end of the list goes to the very back" {
  tab = open_list(odd_room)
  tab.press_in("Move Cat", "space")
  tab.press("down")
  tab.press("down")
  tab.press("space")
  expect drawn_kinds(tab) == ["cat", "sofa", "clock"]
}

fn row_names(tab: BrowserTab) -> List<Text> { tab.texts(css(".entry .words > span")) }

fn dimmed_rows(tab: BrowserTab) -> List<Text> {
  tab.texts(css(".entry[aria-disabled=true] .words > *"))
}

// Puts the pointer on a row's name, even if the row is dimmed.
fn point_at_row(tab: BrowserTab, name: Str) {
  tab.point_at(css(".entry", showing: name), 80.0, 15.0)
}

test "a hidden piece can't be seen or pressed, but keeps its row, and comes back as it was" {
  tab = open_list(parlor)
  names = row_names(tab)
  tab.click("Hide clock")
  click_at(tab, 700.0, 1100.0)
  expect not drawn_kinds(tab).has("clock") and selected_name(tab) is none
  expect tab.is_visible("In the room (26)") and tab.texts(css("#traced")) == ["42 of 43"]
  expect row_names(tab) == names and dimmed_rows(tab) == ["Clock", "Hidden"]
  expect tab.count(css(".entry .number")) == 25

  tab.click("Show clock")
  tab.click("Show the guide")
  expect_only_furniture(tab, parlor)
  expect saved_room(tab) == parlor and dimmed_rows(tab) == []
  click_at(tab, 700.0, 1100.0)
  expect selected_name(tab) == "Clock" and size_and_turn(tab) == "90% size, turned 0°"
}

test "N and a click pass over a hidden piece's row, but it can be dragged to another layer" {
  tab = open_list(parlor)
  tab.resize(1280, 800)
  tab.click("Hide cushion")
  for name in ["Pouffe", "Cat", "Armchair"] {
    tab.press("n")
    expect selected_name(tab) == name
  }

  point_at_row(tab, "Cushion")
  tab.pointer_down()
  tab.pointer_up()
  expect selected_name(tab) == "Armchair"

  // The armchair's row slides up as it's passed, so this aims from the row below it.
  tab.pointer_down()
  for y in [-40.0, -25.0] {
    tab.point_at(css(".entry", showing: "Palm"), 80.0, y)
    wait(200ms)
  }

  tab.pointer_up()
  expect row_names(tab)[..5] == ["Pouffe", "Cat", "Armchair", "Cushion", "Palm"]
  expect dimmed_rows(tab) == ["Cushion", "Hidden"] and selected_name(tab) == "Armchair"

  tab.click("Show cushion")
  expect drawn_kinds(tab)[22..24] == ["cushion", "armchair"]
  expect placed(tab, layer: 22) == Placement { x: 1050, y: 5100, turn: -12, size: 75 }
}

test "hiding is one step for Undo, and outlasts a reload" {
  tab = open_list(parlor)
  tab.click("Hide clock")
  tab.click("Hide palm")
  tab.click("Undo")
  expect dimmed_rows(tab) == ["Clock", "Hidden"] and drawn_kinds(tab).has("palm")
  tab.click("Redo")
  tab.reload()
  tab.click("In the room (26)")
  expect dimmed_rows(tab) == ["Palm", "Hidden", "Clock", "Hidden"] and drawn_kinds(tab).size == 24

  tab.click("Show clock")
  tab.click("Show palm")
  expect saved_room(tab) == parlor
  tab.click("Undo")
  expect dimmed_rows(tab) == ["Palm", "Hidden"]
}

test "a hidden piece is one of the 60, and can be shown in a full room" {
  set_time_limit(120s)
  tab = open_list(parlor)
  tab.click("Hide palm")
  tab.click("Furniture")
  for _ in 26..60 { tab.press_in("Add book pile", "enter") }
  expect not tab.is_visible("The room is full at 60 pieces. Remove one first.")
  tab.press_in("Add book pile", "enter")
  expect tab.is_visible("The room is full at 60 pieces. Remove one first.")
  expect tab.count(css(".piece")) == 59

  tab.click("In the room (60)")
  tab.click("Show palm")
  expect tab.is_visible("In the room (60)") and tab.count(css(".piece")) == 60
}

test "another piece's eye, or its row while it's hidden, leaves the selection alone" {
  (key, name) = each(("n", "Cat"), ("m", "Elephant"))
  tab = open_list(odd_room)
  tab.press(key)
  tab.click("Hide clock")
  point_at_row(tab, "Clock")
  tab.pointer_down()
  tab.pointer_up()
  tab.click("Show clock")
  expect selected_name(tab) == name and saved_room(tab) == odd_room
}

test "however the selected piece is hidden, it's let go of, and showing it doesn't select it" {
  tab = open_list(odd_room)
  other = open_tab("/")
  other.click("In the room (3)")
  tab.click("Hide cat")
  way = each("its eye", "Undo", "Redo", "another tab")
  tab.click(if way == "Redo" { "Undo" } else { "Show cat" })
  tab.press("n")
  expect selected_name(tab) == "Cat"

  match way {
    "its eye" => tab.click("Hide cat")
    "another tab" => other.click("Hide cat")
    else => tab.click(way)
  }

  expect selected_name(tab) is none and tab.count(css(".selection")) == 0
  tab.click("Show cat")
  expect selected_name(tab) is none and drawn_kinds(tab) == ["sofa", "clock", "cat"]
}

test "with every piece hidden, the rows stay, and there's nothing to select or to suspect" {
  tab = open_list(odd_room)
  for name in ["sofa", "clock", "cat"] { tab.click("Hide {name}") }
  tab.press("n")
  expect selected_name(tab) is none and row_names(tab) == ["Cat", "Clock", "Sofa"]
  expect tab.texts(css("#impression, #innocence, #corners")) == ["No furniture to suspect yet."]
}

test "on a phone the eye is as large as a fingertip, and works however long the finger rests" {
  tab = open_list(odd_room)
  tab.resize(360, 740)
  eye = tab.bounding_box("Hide cat")
  expect eye.width >= 44.0 and eye.height >= 44.0

  tab.finger_down("Hide cat", 3.0, 3.0)
  wait(each(0ms, 1s))
  tab.finger_up()
  expect drawn_kinds(tab) == ["sofa", "clock"] and selected_name(tab) is none
}

test "a click that slips on the eye hides the piece, and doesn't drag its row" {
  tab = open_list(odd_room)
  tab.point_at("Hide cat", 15.0, 15.0)
  tab.pointer_down()
  tab.point_at("Hide cat", 25.0, 25.0)
  tab.pointer_up()
  expect dimmed_rows(tab) == ["Cat", "Hidden"]
}

test "a room whose pieces are all hidden isn't replaced without asking" {
  tab = open_list(odd_room)
  for name in ["sofa", "clock", "cat"] { tab.click("Hide {name}") }
  for step in ["hunt in a finished room", "Give up", "Take this room apart"] { tab.click(step) }
  expect tab.is_visible("Replace your room?") and saved_room(tab).pieces.size == 3
}
