import test_tabs { BrowserTab, css, open_tab }
import ./helpers { open_with, take_example_apart }
import ./rules/example { parlor }
import ./rules/furniture { Kind }
import ./rules/placement { Placement }
import ./rules/room { Room }

with test_tabs

test "every screen fits a phone" {
  tab = open_with(parlor)
  tab.resize(360, 740)
  tab.press("n")
  for step in ["In the room (26)", "Finish", "Hunt on this screen", "Give up"] {
    expect not tab.overflows_horizontally(css("html"))
    tab.click(step)
  }

  expect not tab.overflows_horizontally(css("html"))
}

test "the room and its tools fit a laptop's window" {
  tab = open_with(parlor)
  tab.resize(each(1280, 1080), 680)
  tab.press(each("n", "m"))
  tools = tab.bounding_box(css(".toolbar"))
  expect tools.y + tools.height <= 680.0
}

// The count, the room and its tools are whole, one under the other. It gives where they end.
fn expect_easel_in_sight(tab: BrowserTab, height: Int) -> ignorable F64 {
  var bottom = 0.0
  for part in ["#traced", ".room", ".toolbar"] {
    box = tab.bounding_box(css(part))
    expect box.y >= bottom
    bottom = box.y + box.height
  }

  expect bottom <= F64(height)
  bottom
}

test "on a phone the room and the count stay in sight, however far the page is scrolled" {
  tab = open_with(parlor)
  tab.resize(390, 664)
  for step in ["Move the elephant", "Smaller", "Add armchair", "In the room (27)", "Furniture"] {
    tab.click(step)
    expect_easel_in_sight(tab, 664)
    tab.scroll_by(css("html"), 0.0, 2000.0)
    expect tab.bounding_box(css(".masthead")).y < -100.0
    expect_easel_in_sight(tab, 664)
    expect not tab.overflows_horizontally(css("html"))
  }
}

// A step scrolls only until the middle of its target shows, so the wheel brings in the rest.
fn scroll_to(tab: BrowserTab, row: Str, height: Int) {
  tab.hover(row)
  (box, list) = (tab.bounding_box(row), tab.bounding_box(css(".drawer")))
  tab.scroll_by(row, 0.0, (box.y + box.height - min(F64(height), list.y + list.height)).ceil())
}

test "on a short phone, a press on an eye shows the new count and the room" {
  (width, height) = each((375, 553), (375, 562), (320, 454))
  tab = open_with(parlor)
  tab.resize(width, height)
  tab.click("In the room (26)")
  scroll_to(tab, css(".inventory li", showing: "Window"), height)
  tab.click("Hide window")
  expect tab.texts(css("#traced")) == ["39 of 43"]
  row = tab.bounding_box(css(".inventory li", showing: "Hidden"))
  expect row.y >= expect_easel_in_sight(tab, height) and row.y + row.height <= F64(height)
}

// There's so much to say about each of these that the rows and the tools are at their tallest.
const oddest_room = Room.furnished(
  List.filled(6, (Kind.rocking_chair, Placement { x: 4800, y: 2000, turn: 40, size: 200 }))
)

fn expect_a_whole_row(tab: BrowserTab, height: Int) {
  list = tab.bounding_box(css(".drawer"))
  top = max(expect_easel_in_sight(tab, height), list.y)
  bottom = min(F64(height), list.y + list.height)
  expect tab.bounding_boxes(css(".inventory li"))
    .any(row => row.y >= top - 0.5 and row.y + row.height <= bottom + 0.5)
}

test "every upright phone keeps the count, the room, its tools and a whole row in sight" {
  set_time_limit(120s)
  tab = open_with(each(parlor, oddest_room))
  (width, heights) =
    each((320, [454, 480, 577]), (384, [454, 577]), (395, [593]), (576, [577, 641, 870]))
  tab.click(css("[role=tab]", showing: "In the room"))
  for height in heights {
    tab.resize(width, height)
    tab.click(css(".inventory li:nth-child(3) .entry"))
    scroll_to(tab, css(".inventory li:nth-child(3)"), height)
    expect_a_whole_row(tab, height)

    // It's the same at the very end of the list and the page.
    tab.click(css(".inventory li:last-child .entry"))
    for part in [".inventory li:last-child", ".room"] { tab.scroll_by(css(part), 0.0, 2000.0) }
    expect_a_whole_row(tab, height)
    expect not tab.overflows_horizontally(css("html"))
  }
}

test "the innocence score comes before the lists on a phone up to 592 high, and then after" {
  (height, is_score_first) = each((592, true), (593, false))
  tab = take_example_apart()
  tab.resize(375, height)
  expect (tab.bounding_box(css("#innocence")).y < tab.bounding_box(css(".drawer")).y)
    == is_score_first
  expect tab.bounding_box(css(".room")).width == 351.0
}

test "on the shortest phone, the room shrinks to leave space for a row" {
  tab = take_example_apart()
  tab.resize(384, 454)
  expect tab.bounding_box(css(".room")).width == 297.0
}

test "random use breaks nothing" {
  set_time_limit(120s)
  tab = if each(false, true) { open_with(parlor) } else { open_tab("/") }
  tab.run_random_steps(60)
}
