import test_tabs { css, open_tab }
import ./helpers { click_at, link_code, open_with, press_times, traced_numbers }
import ./rules/example { parlor }

with test_tabs

test "every screen fits a phone" {
  tab = open_with(parlor)
  tab.resize(360, 740)
  tab.press("n")
  for step in ["In the room (26)", "Finish", "Hunt on this screen", "Give up"] {
    expect not tab.overflows_horizontally(css("html"))
    tab.click(step)
  }

  expect not tab.overflows_horizontally(css("html"))
}

test "README.md's example goes from an empty room to a link and a hunt" {
  set_time_limit(120s)
  tab = open_tab("/")
  expect tab.texts(css("#traced")) == ["0 of 43"]
  tab.click("Add bookcase")
  press_times(tab, "shift+right", 9)
  tab.click("Snap")
  expect traced_numbers(tab) == ["8", "9", "34", "35"]

  for _ in 0..40 {
    if tab.is_enabled("Finish") { break }
    tab.click("Suggest a piece")
  }

  expect tab.has_text(css("#to-go"), "That's an elephant.")
  tab.click("Finish")
  tab.click("Copy the link")
  expect tab.copied() == tab.value("Link")

  friend = open_tab("/#hunt={link_code(tab)}", browser: "friend")
  expect friend.is_visible("Where is its trunk?")
  for (x, y) in [(2680.0, 3700.0), (4200.0, 2700.0), (7400.0, 3600.0)] { click_at(friend, x, y) }
  expect friend.is_visible("You found the elephant!")
}

test "random use breaks nothing" {
  set_time_limit(120s)
  tab = if each(false, true) { open_with(parlor) } else { open_tab("/") }
  tab.run_random_steps(60)
}
