import test_tabs { BrowserTab, css, open_tab }
import ../rules/geometry { Point }
import ../helpers {
  bookcase_by_front_leg, click_at, move_to, open_with, placed, press_at, room_of, traced_numbers,
}
import ../rules/placement { Placement }

with test_tabs

const clock_spot = Placement { x: 8000, y: 1500 }

fn open_with_clock() -> BrowserTab { open_with(room_of([(:clock, clock_spot)])) }

// A pointer lands on a whole pixel of the screen, which is about 11 of the room's units.
fn is_about(placement: Placement, x: Int, y: Int) -> Bool {
  placement.middle().is_within(16, Point { x, y })
}

test "the score follows a drag, which is saved as one step when it ends" {
  tab = open_with(room_of([bookcase_by_front_leg]))
  press_at(tab, 3000.0, 3000.0)
  move_to(tab, 2000.0, 3000.0)
  move_to(tab, 1000.0, 1500.0)
  expect traced_numbers(tab) == []
  expect placed(tab) == bookcase_by_front_leg.1

  tab.pointer_up()
  expect is_about(placed(tab), 1200, 2400)
  tab.click("Undo")
  expect placed(tab) == bookcase_by_front_leg.1 and tab.is_disabled("Undo")
}

test "a click selects without moving, and a click on the wall lets go" {
  tab = open_with_clock()
  press_at(tab, 8000.0, 1500.0)
  move_to(tab, 8015.0, 1500.0)
  tab.pointer_up()
  expect tab.attribute(css(".box"), "d") == "M7450 950L8550 950L8550 2050L7450 2050L7450 950"
  expect tab.is_disabled("Undo")
  click_at(tab, 500.0, 500.0)
  expect tab.count(css(".box")) == 0
}

test "one handle turns a piece, and the other sizes it" {
  tab = open_with_clock()
  click_at(tab, 8000.0, 1500.0)
  press_at(tab, 8000.0, 690.0)
  move_to(tab, 9000.0, 1500.0)
  tab.pointer_up()
  expect placed(tab) == Placement { ..clock_spot, turn: 90 }

  // The size handle has gone round with the clock, to its bottom left.
  press_at(tab, 7450.0, 2050.0)
  move_to(tab, 7175.0, 2325.0)
  tab.pointer_up()
  expect 148 <= placed(tab).size <= 152
}

test "a piece that's dragged out of the room stops at the wall" {
  tab = open_with_clock()
  press_at(tab, 8000.0, 1500.0)
  move_to(tab, 12_000.0, -500.0)
  tab.pointer_up()
  expect placed(tab).middle() == Point { x: 9600, y: 0 }
}

test "an interrupted touch puts the piece back, and the next one works" {
  tab = open_with(room_of([bookcase_by_front_leg]))
  tab.finger_down(css(".room"), 3000.0, 3000.0)
  tab.finger_move(css(".room"), 1000.0, 1500.0)
  tab.cancel_touch()
  expect traced_numbers(tab).size == 5 and tab.is_disabled("Undo")

  tab.finger_down(css(".room"), 3000.0, 3000.0)
  tab.finger_move(css(".room"), 1000.0, 1500.0)
  tab.finger_up()
  expect is_about(placed(tab), 1200, 2400)
}

test "a second finger doesn't disturb a drag" {
  tab = open_with_clock()
  tab.finger_down(css(".room"), 8000.0, 1500.0)
  tab.finger_down(css(".room"), 1000.0, 1000.0, finger: 2)
  tab.finger_move(css(".room"), 2000.0, 1000.0, finger: 2)
  tab.finger_up(finger: 2)
  tab.finger_move(css(".room"), 7000.0, 1000.0)
  tab.finger_up()
  expect is_about(placed(tab), 7000, 1000)
}

test "a drag gives way to a change from another tab" {
  tab = open_with_clock()
  other = open_tab("/")
  press_at(tab, 8000.0, 1500.0)
  move_to(tab, 7000.0, 1000.0)
  other.click("Add cat")
  move_to(tab, 6000.0, 1000.0)
  tab.pointer_up()
  expect tab.count(css(".piece")) == 2 and placed(tab) == clock_spot
}

test "a drag that's cut off by leaving the screen is forgotten" {
  tab = open_with(room_of([bookcase_by_front_leg]))
  tab.visit("/#hunt=")
  tab.click("Hide one yourself")
  tab.finger_down(css(".room"), 3000.0, 3000.0)
  tab.finger_move(css(".room"), 1000.0, 1500.0)
  tab.back()
  tab.finger_up()
  tab.forward()
  expect traced_numbers(tab).size == 5

  tab.finger_down(css(".room"), 3000.0, 3000.0, finger: 2)
  tab.finger_move(css(".room"), 2000.0, 3000.0, finger: 2)
  tab.finger_up(finger: 2)
  expect is_about(placed(tab), 2200, 3900)
}
