import test_tabs { BrowserTab, css, open_tab }
import ./helpers { open_with }
import ./rules/example { parlor }

with test_tabs

test "every screen fits a phone" {
  tab = open_with(parlor)
  tab.resize(360, 740)
  tab.press("n")
  for step in ["In the room (26)", "Finish", "Hunt on this screen", "Give up"] {
    expect not tab.overflows_horizontally(css("html"))
    tab.click(step)
  }

  expect not tab.overflows_horizontally(css("html"))
}

test "the room and its tools fit a laptop's window" {
  tab = open_with(parlor)
  tab.resize(each(1280, 1080), 680)
  tab.press(each("n", "m"))
  tools = tab.bounding_box(css(".toolbar"))
  expect tools.y + tools.height <= 680.0
}

fn expect_room_and_count_in_sight(tab: BrowserTab) {
  (count, room) = (tab.bounding_box(css("#traced")), tab.bounding_box(css(".room")))
  expect count.y >= 0.0 and count.y + count.height <= room.y and room.y + room.height <= 664.0
}

test "on a phone the room and the count stay in sight, however far the page is scrolled" {
  tab = open_with(parlor)
  tab.resize(390, 664)
  for step in ["Move the elephant", "Smaller", "Add armchair", "In the room (27)", "Furniture"] {
    tab.click(step)
    expect_room_and_count_in_sight(tab)
    tab.scroll_by(css("html"), 0.0, 2000.0)
    expect tab.bounding_box(css(".masthead")).y < -100.0
    expect_room_and_count_in_sight(tab)
    expect not tab.overflows_horizontally(css("html"))
  }
}

// The count, the room and its tools are whole, one under the other. It gives where they end.
fn expect_easel_in_sight(tab: BrowserTab, height: Int) -> F64 {
  var bottom = 0.0
  for part in ["#traced", ".room", ".toolbar"] {
    box = tab.bounding_box(css(part))
    expect box.y >= bottom
    bottom = box.y + box.height
  }

  expect bottom <= F64(height)
  bottom
}

test "on a short phone, a press on an eye shows the new count and the room" {
  (width, height) = each((375, 553), (375, 562), (320, 454))
  tab = open_with(parlor)
  tab.resize(width, height)
  tab.click("In the room (26)")
  tab.click("Hide window")
  expect tab.texts(css("#traced")) == ["39 of 43"]
  row = tab.bounding_box(css(".inventory li", showing: "Hidden"))
  expect row.y >= expect_easel_in_sight(tab, height) and row.y + row.height <= F64(height)
}

test "random use breaks nothing" {
  set_time_limit(120s)
  tab = if each(false, true) { open_with(parlor) } else { open_tab("/") }
  tab.run_random_steps(60)
}
