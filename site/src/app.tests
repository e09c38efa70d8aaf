import test_tabs { css, open_tab }
import ./helpers { open_with }
import ./rules/example { parlor }

with test_tabs

test "every screen fits a phone" {
  tab = open_with(parlor)
  tab.resize(360, 740)
  tab.press("n")
  for step in ["In the room (26)", "Finish", "Hunt on this screen", "Give up"] {
    expect not tab.overflows_horizontally(css("html"))
    tab.click(step)
  }

  expect not tab.overflows_horizontally(css("html"))
}

test "random use breaks nothing" {
  set_time_limit(120s)
  tab = if each(false, true) { open_with(parlor) } else { open_tab("/") }
  tab.run_random_steps(60)
}
