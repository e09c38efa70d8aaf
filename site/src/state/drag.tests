import test_tabs { css }
import ../helpers {
  bookcase_by_front_leg, drawn_kinds, move_to, open_with, placed, press_at, saved_room,
  traced_numbers,
}
import ../rules/pen

with test_tabs

test "Escape in the middle of a drag puts the piece back for good" {
  tab = open_with(Room.furnished([bookcase_by_front_leg]))
  press_at(tab, 3000.0, 3000.0)
  move_to(tab, 1000.0, 1500.0)
  tab.press("escape")
  move_to(tab, 1200.0, 1500.0)
  tab.pointer_up()
  expect traced_numbers(tab).size == 5 and tab.is_disabled("Undo")
}

test "a piece that's removed in the middle of a drag stays removed" {
  tab = open_with(Room.furnished([bookcase_by_front_leg]))
  press_at(tab, 3000.0, 3000.0)
  move_to(tab, 1000.0, 1500.0)
  tab.press("delete")
  move_to(tab, 1200.0, 1500.0)
  tab.pointer_up()
  expect drawn_kinds(tab) == []
}

test "a piece that's sent to the back in the middle of a drag stays where it was dragged" {
  tab = open_with(Room.furnished([(:cat, Placement { x: 8000, y: 1500 }), bookcase_by_front_leg]))
  press_at(tab, 3000.0, 3000.0)
  move_to(tab, 1000.0, 1500.0)
  tab.press("[")
  tab.pointer_up()
  expect drawn_kinds(tab) == ["bookcase", "cat"] and placed(tab).x < 1300
}

test "whatever interrupts a drag, the room that's shown afterward is the one that's saved" {
  set_time_limit(120s)
  interruption = each("the other list", "a dialog", "another screen")
  tab = open_with(Room.furnished([bookcase_by_front_leg]))
  if each(false, true) {
    press_at(tab, 3000.0, 3000.0)
  } else {
    tab.hover("Add cat")
    tab.pointer_down()
  }

  move_to(tab, 9000.0, 3000.0)
  move_to(tab, 1000.0, 1500.0)
  match interruption {
    "the other list" => tab.press_in("Furniture", "right")
    "a dialog" => tab.press_in("How to play", "enter")
    else => tab.visit("/#hunt=")
  }

  tab.pointer_up()
  if interruption == "another screen" { tab.back() }
  shapes = saved_room(tab).pieces.map(piece => pen.svg_path(piece.shapes()[0].points))
  expect tab.count(css(".piece")) == shapes.size
  for layer, path in shapes {
    expect tab.attribute(css(".piece:nth-child({layer + 1}) > :first-child"), "d") == path
  }
}
