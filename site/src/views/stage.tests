import test_tabs { BrowserTab, css, open_tab }
import ../rules/geometry { Point }
import ../helpers {
  bookcase_by_front_leg, click_at, drawn_kinds, is_elephant_selected, move_to, open_list, open_with,
  open_with_elephant, placed, press_at, press_times, saved_room, selected_name, size_and_turn,
  traced_numbers,
}
import ../rules/example { parlor }
import ../rules/placement { Placement }
import ../rules/pose { Pose }
import ../rules/room { Room }

with test_tabs

const clock_spot = Placement { x: 8000, y: 1500 }

fn open_with_clock() -> BrowserTab { open_with(Room.furnished([(:clock, clock_spot)])) }

// A pointer lands on a whole pixel of the screen, which is about 11 of the room's units.
fn is_about(placement: Placement, x: Int, y: Int) -> Bool {
  placement.middle().is_within(16, Point { x, y })
}

test "the score follows a drag, which is saved as one step when it ends" {
  tab = open_with(Room.furnished([bookcase_by_front_leg]))
  press_at(tab, 3000.0, 3000.0)
  move_to(tab, 2000.0, 3000.0)
  move_to(tab, 1000.0, 1500.0)
  expect traced_numbers(tab) == []
  expect placed(tab) == bookcase_by_front_leg.1

  tab.pointer_up()
  expect is_about(placed(tab), 1200, 2400)
  tab.click("Undo")
  expect placed(tab) == bookcase_by_front_leg.1 and tab.is_disabled("Undo")
}

test "a click selects without moving, and a click on the wall lets go" {
  tab = open_with_clock()
  press_at(tab, 8000.0, 1500.0)
  move_to(tab, 8015.0, 1500.0)
  tab.pointer_up()
  expect tab.attribute(css(".box"), "d") == "M7450 950L8550 950L8550 2050L7450 2050L7450 950"
  expect tab.is_disabled("Undo")
  click_at(tab, 500.0, 500.0)
  expect tab.count(css(".box")) == 0
}

test "one handle turns a piece, and the other sizes it" {
  tab = open_with_clock()
  click_at(tab, 8000.0, 1500.0)
  press_at(tab, 8000.0, 690.0)
  move_to(tab, 9000.0, 1500.0)
  tab.pointer_up()
  expect placed(tab) == Placement { ..clock_spot, turn: 90 }

  // The size handle has gone round with the clock, to its bottom left.
  press_at(tab, 7450.0, 2050.0)
  move_to(tab, 7175.0, 2325.0)
  tab.pointer_up()
  expect 148 <= placed(tab).size <= 152
}

test "a piece that's dragged out of the room stops at the wall" {
  tab = open_with_clock()
  press_at(tab, 8000.0, 1500.0)
  move_to(tab, 12_000.0, -500.0)
  tab.pointer_up()
  expect placed(tab).middle() == Point { x: 9600, y: 0 }
}

test "an interrupted touch puts the piece back, and the next one works" {
  tab = open_with(Room.furnished([bookcase_by_front_leg]))
  tab.finger_down(css(".room"), 3000.0, 3000.0)
  tab.finger_move(css(".room"), 1000.0, 1500.0)
  tab.cancel_touch()
  expect traced_numbers(tab).size == 5 and tab.is_disabled("Undo")

  tab.finger_down(css(".room"), 3000.0, 3000.0)
  tab.finger_move(css(".room"), 1000.0, 1500.0)
  tab.finger_up()
  expect is_about(placed(tab), 1200, 2400)
}

test "a second finger doesn't disturb a drag" {
  tab = open_with_clock()
  tab.finger_down(css(".room"), 8000.0, 1500.0)
  tab.finger_down(css(".room"), 1000.0, 1000.0, finger: 2)
  tab.finger_move(css(".room"), 2000.0, 1000.0, finger: 2)
  tab.finger_up(finger: 2)
  tab.finger_move(css(".room"), 7000.0, 1000.0)
  tab.finger_up()
  expect is_about(placed(tab), 7000, 1000)
}

test "a drag gives way to a change from another tab" {
  tab = open_with_clock()
  other = open_tab("/")
  press_at(tab, 8000.0, 1500.0)
  move_to(tab, 7000.0, 1000.0)
  other.click("Add cat")
  move_to(tab, 6000.0, 1000.0)
  tab.pointer_up()
  expect tab.count(css(".piece")) == 2 and placed(tab) == clock_spot
}

test "a drag that's cut off by leaving the screen is forgotten" {
  tab = open_with(Room.furnished([bookcase_by_front_leg]))
  tab.visit("/#hunt=")
  tab.click("Hide one yourself")
  tab.finger_down(css(".room"), 3000.0, 3000.0)
  tab.finger_move(css(".room"), 1000.0, 1500.0)
  tab.back()
  tab.finger_up()
  tab.forward()
  expect traced_numbers(tab).size == 5

  tab.finger_down(css(".room"), 3000.0, 3000.0, finger: 2)
  tab.finger_move(css(".room"), 2000.0, 3000.0, finger: 2)
  tab.finger_up(finger: 2)
  expect is_about(placed(tab), 2200, 3900)
}

test "while the elephant is selected, a drag moves it from anywhere, and the scores follow" {
  room = Room.furnished([bookcase_by_front_leg])
  tab = open_with_elephant(room)
  expect tab.texts(css("#traced")) == ["5 of 43"]

  // It starts on the bookcase, on the elephant, or on the bare wall.
  (x, y) = each((3000.0, 3000.0), (6000.0, 3000.0), (500.0, 1500.0))
  press_at(tab, x, y)
  move_to(tab, x + 1500.0, y - 1000.0)
  expect tab.texts(css("#traced")) == ["0 of 43"] and saved_room(tab) == room

  tab.pointer_up()
  expect is_about(saved_room(tab).pose.placement(), 6300, 2200)
  expect saved_room(tab).pieces == room.pieces and is_elephant_selected(tab)
  tab.click("Undo")
  expect saved_room(tab) == room and tab.is_disabled("Undo")
}

test "a dragged elephant slides along the margin, and a flip there shifts it in" {
  tab = open_with_elephant(Room(Pose { x: 3400 }))
  tab.finger_down(css(".room"), 3400.0, 3200.0)
  tab.finger_move(css(".room"), 12_000.0, 2900.0)
  tab.finger_up()
  dragged = saved_room(tab).pose
  expect dragged.x == 6780 and is_about(dragged.placement(), 6780, 2900)
  tab.click("Flip")
  expect saved_room(tab).pose == Pose { x: 6360, y: dragged.y, is_mirrored: true }
}

test "a click on a piece selects it in place of the elephant, but one on the wall changes nothing" {
  tab = open_with_elephant(Room.furnished([(:clock, clock_spot)]))
  click_at(tab, 500.0, 500.0)
  expect is_elephant_selected(tab)
  click_at(tab, 8000.0, 1500.0)
  expect selected_name(tab) == "Clock" and tab.is_disabled("Undo")
}

// Drags a handle of the selection by way of these points, which are measured from where it starts.
fn drag_handle(tab: BrowserTab, which: Int, steps: [(F64, F64)]) {
  moved = tab.attribute(css(".selection > g:nth-of-type({which})"), "transform") else ""
  [x, y] = moved["translate(".size..moved.size - 1].words().list().filter_map(it => it.to_float())
    else panic("the handle has no place")
  press_at(tab, x, y)
  for (across, down) in steps { move_to(tab, x + across, y + down) }
  tab.pointer_up()
}

test "the elephant's handles turn it and size it about its own point" {
  tab = open_with_elephant(Room())
  expect tab.attribute(css(".box"), "d") == "M1670 1510L7510 1510L7510 5490L1670 5490L1670 1510"

  // The size handle is at (7510, 5490), and goes three tenths of the way to the pivot.
  drag_handle(tab, 2, [(-813.0, -687.0)])
  expect saved_room(tab).pose == Pose { size: 70 }

  // The turn handle is at (4653, 1730), and goes a quarter of the way round the pivot.
  drag_handle(tab, 1, [(1617.0, 1323.0)])
  expect saved_room(tab).pose == Pose { size: 70, turn: 90 }
}

test "a handle stays at the last turn or size that fitted" {
  tab = open_with_elephant(Room(Pose { y: 3120, size: 140 }))
  drag_handle(tab, 1, [(225.0, -15.0), (1500.0, 0.0)])
  expect size_and_turn(tab) == "140% size, turned 5°"
  expect (saved_room(tab).pose.y - 2880).abs() <= 10

  // On end, it's 566 pixels tall at its usual size. The size handle is at (2510, 5910).
  on_end = open_with_elephant(Room(Pose { turn: 90, y: 3300 }))
  drag_handle(on_end, 2, [(-115.0, 135.0), (-700.0, 800.0)])
  expect size_and_turn(on_end) == "105% size, turned 90°"
}

test "Escape in the middle of a drag puts the elephant back, and leaves it selected" {
  tab = open_with_elephant(Room())
  press_at(tab, 4800.0, 3200.0)
  move_to(tab, 5800.0, 3200.0)
  tab.press("escape")
  move_to(tab, 6000.0, 3200.0)
  tab.pointer_up()
  expect tab.attribute(css(".guide-eye"), "cx") == "3120"
  expect tab.is_disabled("Undo") and is_elephant_selected(tab)
}

test "an edit, even a refused one, or letting go of the elephant ends its drag where it is" {
  (key, size) = each(("-", 135), ("e", 140), ("g", 140), ("n", 140))
  tall = Placement { x: 4800, y: 3200, turn: 5, size: 140 }
  var room = Room(Pose {}.placed(tall) else panic("it doesn't fit"))
  room.add(:clock, clock_spot)
  tab = open_with_elephant(room)
  press_at(tab, 4800.0, 3200.0)
  move_to(tab, 5200.0, 3200.0)
  tab.press(key)
  move_to(tab, 4900.0, 3200.0)
  tab.pointer_up()
  expect is_about(saved_room(tab).pose.placement(), 5200, 2880)
    and saved_room(tab).pose.size == size
  tab.click("Undo")
  expect saved_room(tab) == room
}

test "selecting the elephant ends a piece's drag where it is" {
  tab = open_with_clock()
  press_at(tab, 8000.0, 1500.0)
  move_to(tab, 7000.0, 1000.0)
  tab.press("m")
  move_to(tab, 6000.0, 1000.0)
  tab.pointer_up()
  expect is_about(placed(tab), 7000, 1000) and saved_room(tab).pose == Pose {}
}

test "a drag of the elephant gives way to a change from another tab" {
  tab = open_with_elephant(Room())
  other = open_tab("/")
  press_at(tab, 4800.0, 3200.0)
  move_to(tab, 5800.0, 3200.0)
  other.press("m")
  other.press("-")
  move_to(tab, 6000.0, 3200.0)
  tab.pointer_up()
  expect saved_room(tab).pose == Pose { size: 95 }
  expect size_and_turn(tab) == "95% size, turned 0°"
}

test "a piece that's dragged in from the shelf takes the elephant's place as what's selected" {
  tab = open_with_elephant(Room())
  tab.hover("Add clock")
  tab.pointer_down()
  move_to(tab, 9000.0, 3000.0)
  move_to(tab, 8000.0, 1500.0)
  tab.press("shift+left")
  tab.pointer_up()
  expect is_about(placed(tab), 8000, 1500) and saved_room(tab).pose == Pose {}
  expect selected_name(tab) == "Clock"
}

test "V hides the selected piece, so that a click gets at the one under it" {
  tab = open_with(parlor)
  click_at(tab, 1050.0, 5100.0)
  expect selected_name(tab) == "Cushion"
  tab.press("v")
  expect not drawn_kinds(tab).has("cushion") and selected_name(tab) is none
  click_at(tab, 1050.0, 5100.0)
  expect selected_name(tab) == "Armchair"

  tab.click("In the room (26)")
  tab.click("Show cushion")
  expect selected_name(tab) == "Armchair"
  click_at(tab, 1050.0, 5100.0)
  expect selected_name(tab) == "Cushion" and size_and_turn(tab) == "75% size, turned -12°"
}

test "V in the middle of a drag hides the piece where it is, in one step" {
  tab = open_list(parlor)
  press_at(tab, 700.0, 1100.0)
  move_to(tab, 900.0, 600.0)
  tab.press("v")
  hidden = saved_room(tab)
  move_to(tab, 3000.0, 3000.0)
  tab.pointer_up()
  expect saved_room(tab) == hidden
    and not drawn_kinds(tab).has("clock")
    and selected_name(tab) is none

  tab.click("Show clock")
  expect drawn_kinds(tab)[5] == "clock" and is_about(placed(tab, layer: 5), 900, 600)
  press_times(tab, "ctrl+z", 2)
  expect saved_room(tab) == parlor
}

test "an eye ends the drag of another piece, or of the elephant, where it is" {
  is_elephant = each(false, true)
  var room = Room.furnished([bookcase_by_front_leg, (:clock, clock_spot)])
  is_hidden = each(false, true)
  room.set_hidden(2, is_hidden)
  tab = if is_elephant { open_with_elephant(room) } else { open_with(room) }
  tab.click("In the room (2)")
  press_at(tab, 3000.0, 3000.0)
  move_to(tab, 3500.0, 2800.0)
  tab.press_in(if is_hidden { "Show clock" } else { "Hide clock" }, "enter")
  move_to(tab, 4500.0, 2500.0)
  tab.pointer_up()
  expect drawn_kinds(tab).has("clock") == is_hidden
  if is_elephant {
    expect is_about(saved_room(tab).pose.placement(), 5300, 3000)
  } else {
    expect is_about(placed(tab), 3700, 3700)
  }
}

test "V does nothing to the elephant, or with nothing selected" {
  is_elephant = each(false, true)
  tab = if is_elephant { open_with_elephant(parlor) } else { open_with(parlor) }
  tab.press("v")
  expect saved_room(tab) == parlor and tab.is_disabled("Undo")
  expect is_elephant_selected(tab) == is_elephant and tab.count(css(".guide")) == 1
}
