import json
import test_tabs { BrowserTab, css, open_tab, wait }
import ../helpers { bookcase_by_front_leg, drawn_kinds }
import ../rules/pose { Pose }
import ../rules/room { Room }

with test_tabs

fn is_warned(tab: BrowserTab) -> Bool { tab.is_visible("Your saved room couldn't be read.") }

// Opens the page as someone who has these saves, from this version and from the first.
fn open_with_saves(newer: Text?, first: Text?) -> BrowserTab {
  tab = open_tab("/")
  if newer is some(text) { tab.store(:unsent, "room", text) }
  if first is some(text) { tab.store(:local, "room", text) }
  tab.reload()
  tab
}

fn open_broken() -> BrowserTab {
  if each(false, true) { open_with_saves(none, "broken") } else { open_with_saves("broken", none) }
}

table Save | text: Str? {
  missing  | none
  readable | `{"pieces":[{"id":1,"kind":"cat","placement":{"x":900,"y":5500}}],"next_id":2}`
  broken   | "broken"
}

test "the warning is about the newest save that there is" {
  (newer, first, warns, pieces) = each(
    (Save.missing, Save.missing, false, 0),
    (Save.missing, Save.readable, false, 1),
    (Save.missing, Save.broken, true, 0),
    (Save.readable, Save.missing, false, 1),
    (Save.readable, Save.readable, false, 1),
    (Save.readable, Save.broken, false, 1),
    (Save.broken, Save.missing, true, 0),
    (Save.broken, Save.readable, true, 1),
    (Save.broken, Save.broken, true, 0),
  )
  tab = open_with_saves(newer.text.map(it => Text(it)), first.text.map(it => Text(it)))
  expect is_warned(tab) == warns and drawn_kinds(tab).size == pieces
}

test "a save is unreadable if it's blank, cut short, or holds what a room can't" {
  whole = json.encode(Room.furnished([bookcase_by_front_leg]))
  text = each(Text(""), Text(whole[..whole.size - 1]), whole.replace("bookcase", "piano"))
  expect is_warned(open_with_saves(text, none))
}

test "the warning stays until the room is changed, and doesn't come back" {
  tab = open_broken()
  wait(1m)
  tab.press("g")
  expect is_warned(tab) and drawn_kinds(tab) == []
  tab.click("Add sofa")
  expect not is_warned(tab)
  tab.reload()
  expect not is_warned(tab) and drawn_kinds(tab) == ["sofa"]
}

test "a change ends the warning even if it can't be saved, or is undone" {
  tab = open_broken()
  tab.set_storage_full(each(false, true))
  tab.click("Add sofa")
  expect not is_warned(tab)
  tab.click("Undo")
  expect not is_warned(tab)
}

test "only the workshop warns, and once dismissed it's quiet until the next visit" {
  tab = open_broken()
  tab.click("hunt in a finished room")
  expect not is_warned(tab)
  tab.back()
  tab.click("Dismiss")
  expect not is_warned(tab)

  // The keys still work, though the button that had the focus has gone.
  tab.press("g")
  expect tab.count(css(".guide")) == 0
  tab.click("hunt in a finished room")
  tab.back()
  expect not is_warned(tab)
  tab.reload()
  expect is_warned(tab)
}

test "another tab's save ends the warning, and a tab that still has the room needs none" {
  tab = open_broken()
  other = open_tab("/")
  tab.click("Dismiss")
  expect is_warned(other)
  tab.click("Add sofa")
  expect not is_warned(other)
  other.store(:unsent, "room", "broken again")
  expect not is_warned(other) and drawn_kinds(other) == ["sofa"]
  other.reload()
  expect is_warned(other)
}

test "the warning is in sight, and covers neither the room nor the furniture" {
  (width, height) = each((1280, 680), (360, 740))
  tab = open_with_saves("broken", none)
  tab.resize(width, height)
  warning = tab.bounding_box(css(".panel > .alert"))
  expect warning.y + warning.height <= F64(height) and not tab.overflows_horizontally(css("html"))
  for part in [".easel", ".drawer"] {
    box = tab.bounding_box(css(part))
    is_clear = box.x + box.width <= warning.x
      or box.y + box.height <= warning.y
      or warning.y + warning.height <= box.y
    expect is_clear
  }
}

test "a save is unreadable if its elephant is over the margin, or too small" {
  whole = json.encode(Room(Pose { x: 7000, y: 4200, turn: 40, size: 60 }))
  expect not is_warned(open_with_saves(whole, none))
  (from, to) = each((`"x":7000`, `"x":9000`), (`"size":60`, `"size":59`))
  expect is_warned(open_with_saves(whole.replace(from, to), none))
}
