import random
import test_tabs { BrowserTab, css, open_tab }
import ../helpers {
  barely_finished, bookcase_by_front_leg, drawn_kinds, example_id, link_code, open_list, open_with,
  room_in, saved_room, take_example_apart, traced_numbers,
}
import ../rules/elephant
import ../rules/example { parlor }
import ../rules/furniture { Kind }
import ../rules/placement { Placement }
import ../rules/puzzle { Puzzle }
import ../rules/room { Room }

with test_tabs

test "a suggested piece traces more, is selected, and can be undone" {
  tab = open_with(Room.furnished([bookcase_by_front_leg]))
  tab.click("Suggest a piece")
  expect traced_numbers(tab).size > 5 and drawn_kinds(tab).size == 2
  expect tab.count(css(".selection")) == 1
  tab.click("Undo")
  expect drawn_kinds(tab) == ["bookcase"]
}

test "a new room has the chosen elephant and no furniture, and Undo brings the old one back" {
  tab = open_with(Room.furnished([bookcase_by_front_leg]))
  tab.click("New room")
  expect tab.has_text(css("dialog"), "until you leave the page, or change the room in another tab")
  tab.click("Cancel")
  expect drawn_kinds(tab) == ["bookcase"]

  tab.click("New room")
  tab.click("Face the other way")
  tab.click("Sitting")
  expect drawn_kinds(tab) == [] and tab.attribute(css(".guide-eye"), "cx") == "6260"
  tab.click("Undo")
  expect drawn_kinds(tab) == ["bookcase"] and tab.attribute(css(".guide-eye"), "cx") == "3120"
}

test "a full room says so, and takes no more" {
  tab = open_with(Room.furnished(List.filled(60, (:books, Placement { x: 500, y: 6000 }))))
  tab.click(each("Add sofa", "Suggest a piece"))
  expect tab.is_visible("The room is full at 60 pieces. Remove one first.")
  expect tab.count(css(".piece")) == 60 and tab.is_disabled("Undo")
}

test "a hidden piece isn't drawn, traces nothing and covers nothing" {
  var room =
    Room.furnished([bookcase_by_front_leg, (:sofa, Placement { x: 3200, y: 3900, size: 200 })])
  expect traced_numbers(open_with(room)) != ["8", "9", "33", "34", "35"]

  room.set_hidden(2, true)
  tab = open_with(room)
  expect drawn_kinds(tab) == ["bookcase"] and traced_numbers(tab) == ["8", "9", "33", "34", "35"]

  room.set_hidden(1, true)
  bare = open_with(room)
  expect drawn_kinds(bare) == [] and bare.texts(css("#traced, #innocence")) == ["0 of 43"]
}

// Undo is here twice, so that the room often comes back to where it can be finished.
const keys = ["n", "shift+left", "[", "]", "backspace", "v", "ctrl+z", "ctrl+z", "ctrl+shift+z"]

test "after random keys, the picture, the score and Finish are those of the saved room" {
  set_time_limit(120s)
  var rng = random.new(each(0..12))

  // There's no stretch to spare, and the two pieces in front each trace some.
  var start = barely_finished()
  for kind in [Kind.books, :swan_lamp] { start.restack(example_id(kind), start.pieces.size) }
  tab = open_with(start)
  tab.press("n")
  for _ in 0..12 {
    tab.press(keys[rng.below(keys.size)])
    room = saved_room(tab)
    expect drawn_kinds(tab) == room.shown().map(piece => Text(piece.kind.name))
    expect traced_numbers(tab) == elephant.credited(room).map(number => "{number}")
    expect tab.is_enabled("Finish") == (Puzzle.of(room) is not none)
  }

  if tab.is_enabled("Finish") {
    tab.click("Finish")
    expect room_in(link_code(tab)).picture() == saved_room(tab).picture()
  }
}

test "the room and its tools fit a laptop's window" {
  tab = open_with(parlor)
  tab.resize(each(1280, 1080), 680)
  tab.press(each("n", "m"))
  tools = tab.bounding_box(css(".toolbar"))
  expect tools.y + tools.height <= 680.0
}

// The count, the room and its tools are whole, one under the other. It gives where they end.
fn expect_easel_in_sight(tab: BrowserTab, height: Int) -> ignorable F64 {
  var bottom = 0.0
  for part in ["#traced", ".room", ".toolbar"] {
    box = tab.bounding_box(css(part))
    expect box.y >= bottom
    bottom = box.y + box.height
  }

  expect bottom <= F64(height)
  bottom
}

test "on a phone the room and the count stay in sight, however far the page is scrolled" {
  tab = open_with(parlor)
  tab.resize(390, 664)
  for step in ["Move the elephant", "Smaller", "Add armchair", "In the room (27)", "Furniture"] {
    tab.click(step)
    expect_easel_in_sight(tab, 664)
    tab.scroll_by(css("html"), 0.0, 2000.0)
    expect tab.bounding_box(css(".masthead")).y < -100.0
    expect_easel_in_sight(tab, 664)
    expect not tab.overflows_horizontally(css("html"))
  }
}

// A step scrolls only until the middle of its target shows, so the wheel brings in the rest.
fn scroll_to(tab: BrowserTab, row: Str, height: Int) {
  tab.hover(row)
  (box, list) = (tab.bounding_box(row), tab.bounding_box(css(".drawer")))
  tab.scroll_by(row, 0.0, (box.y + box.height - min(F64(height), list.y + list.height)).ceil())
}

test "on a short phone, a press on an eye shows the new count and the room" {
  (width, height) = each((375, 553), (375, 562), (320, 454))
  tab = open_with(parlor)
  tab.resize(width, height)
  tab.click("In the room (26)")
  scroll_to(tab, css(".inventory li", showing: "Window"), height)
  tab.click("Hide window")
  expect tab.texts(css("#traced")) == ["39 of 43"]
  row = tab.bounding_box(css(".inventory li", showing: "Hidden"))
  expect row.y >= expect_easel_in_sight(tab, height) and row.y + row.height <= F64(height)
}

// There's so much to say about each of these that the rows and the tools are at their tallest.
const oddest_room = Room.furnished(
  List.filled(6, (Kind.rocking_chair, Placement { x: 4800, y: 2000, turn: 40, size: 200 }))
)

fn expect_a_whole_row(tab: BrowserTab, height: Int) {
  list = tab.bounding_box(css(".drawer"))
  top = max(expect_easel_in_sight(tab, height), list.y)
  bottom = min(F64(height), list.y + list.height)
  expect tab.bounding_boxes(css(".inventory li"))
    .any(row => row.y >= top - 0.5 and row.y + row.height <= bottom + 0.5)
}

test "every upright phone keeps the count, the room, its tools and a whole row in sight" {
  set_time_limit(120s)
  tab = open_with(each(parlor, oddest_room))
  (width, heights) =
    each((320, [454, 480, 577]), (384, [454, 577]), (395, [593]), (576, [577, 641, 870]))
  tab.click(css("[role=tab]", showing: "In the room"))
  for height in heights {
    tab.resize(width, height)
    tab.click(css(".inventory li:nth-child(3) .entry"))
    scroll_to(tab, css(".inventory li:nth-child(3)"), height)
    expect_a_whole_row(tab, height)

    // It's the same at the very end of the list and the page.
    tab.click(css(".inventory li:last-child .entry"))
    for part in [".inventory li:last-child", ".room"] { tab.scroll_by(css(part), 0.0, 2000.0) }
    expect_a_whole_row(tab, height)
    expect not tab.overflows_horizontally(css("html"))
  }
}

test "the innocence score comes before the lists on a phone up to 592 high, and then after" {
  (height, is_score_first) = each((592, true), (593, false))
  tab = take_example_apart()
  tab.resize(375, height)
  expect (tab.bounding_box(css("#innocence")).y < tab.bounding_box(css(".drawer")).y)
    == is_score_first
  expect tab.bounding_box(css(".room")).width == 351.0
}

test "a window is pinned if it's tall, or an upright phone that's at least 454 high" {
  tab = open_list(parlor)
  for (width, height, is_pinned) in [
    (320, 454, true),
    (320, 453, false),
    (280, 420, true),
    (576, 600, true),
    (577, 600, false),
    (576, 575, false),
  ] {
    tab.resize(width, height)
    tab.scroll_by(css("html"), 0.0, 2000.0)
    expect (width, height, tab.bounding_box(css(".count")).y == 0.0) == (width, height, is_pinned)
  }
}

test "on the shortest phone, the room shrinks to leave space for a row" {
  tab = take_example_apart()
  tab.resize(384, 454)
  expect tab.bounding_box(css(".room")).width == 297.0
}
