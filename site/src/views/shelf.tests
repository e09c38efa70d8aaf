import test_tabs { BrowserTab, css, open_tab }
import ../helpers {
  drawn_kinds, move_to, open_with, placed, saved_room, selected_name, traced_numbers,
}
import ../rules/example { parlor }
import ../rules/geometry { Point }

with test_tabs

fn carry_arc_lamp_into_room(tab: BrowserTab) {
  tab.hover("Add arc lamp")
  tab.pointer_down()
  move_to(tab, 9000.0, 3000.0)
  move_to(tab, 6110.0, 3520.0)
}

test "a piece that's dragged in is scored on the way, and lands where it's let go" {
  tab = open_tab("/")
  carry_arc_lamp_into_room(tab)
  expect traced_numbers(tab).has("18") and saved_room(tab).pieces.is_empty()
  tab.pointer_up()
  expect drawn_kinds(tab) == ["arc_lamp"] and selected_name(tab) == "Arc lamp"
  expect placed(tab).middle().is_within(16, Point { x: 6110, y: 3520 })
}

test "a piece that's taken back to the shelf isn't added" {
  tab = open_tab("/")
  carry_arc_lamp_into_room(tab)
  tab.point_at("Add arc lamp", 20.0, 20.0)
  expect tab.count(css(".carried")) == 1
  tab.pointer_up()
  expect drawn_kinds(tab) == [] and tab.count(css(".carried")) == 0 and tab.is_disabled("Undo")
  tab.press_in("Add cat", "enter")
  tab.click("Add sofa")
  expect drawn_kinds(tab) == ["cat", "sofa"]
}

test "Escape calls off a drag from the shelf" {
  tab = open_tab("/")
  carry_arc_lamp_into_room(tab)
  tab.press("escape")
  tab.pointer_up()
  expect drawn_kinds(tab) == [] and tab.is_disabled("Undo")
}

test "finishing in the middle of a drag from the shelf adds the piece once" {
  tab = open_with(parlor)
  tab.hover("Add teapot")
  tab.pointer_down()
  move_to(tab, 9000.0, 3000.0)
  move_to(tab, 4500.0, 6100.0)
  tab.press_in("Finish", "enter")
  tab.pointer_up()
  expect tab.texts(css(".results dd")).last() == "27" and saved_room(tab).pieces.size == 27
}

test "a piece that's snapped on its way from the shelf is added once" {
  tab = open_tab("/")
  carry_arc_lamp_into_room(tab)
  move_to(tab, 6280.0, 3380.0)
  tab.press("n")
  tab.press("s")
  tab.pointer_up()
  expect drawn_kinds(tab) == ["arc_lamp"]
}

test "a piece that's shown is saved, even if the shelf goes while it's being carried" {
  tab = open_tab("/")
  carry_arc_lamp_into_room(tab)
  tab.press_in("Furniture", "right")
  tab.pointer_up()
  expect tab.count(css(".shelf")) == 0 and drawn_kinds(tab).size == saved_room(tab).pieces.size
}

test "a piece that's on its way from the shelf is still in hand after Undo" {
  tab = open_tab("/")
  tab.click("Add cat")
  carry_arc_lamp_into_room(tab)
  tab.press("ctrl+z")
  expect drawn_kinds(tab) == []
  tab.pointer_up()
  expect drawn_kinds(tab) == ["arc_lamp"]
}
