import random
import test_tabs { css, open_tab }
import ../helpers {
  barely_finished, bookcase_by_front_leg, example_id, expect_only_furniture, link_code, move_to,
  open_list, open_with, press_at, room_in, saved_room, take_example_apart,
}
import ../rules/example { parlor }
import ../rules/furniture { Kind }
import ../rules/pen
import ../rules/placement { Placement }
import ../rules/pose { Pose }
import ../rules/puzzle { Puzzle }
import ../rules/room { Room }

with test_tabs

const books_at_hind_foot = example_id(:books)

test "a room can't be finished until nine tenths are traced" {
  tab = open_with(Room.furnished([bookcase_by_front_leg]))
  expect tab.is_disabled("Finish")
  expect tab.texts(css("#to-go")) == ["Trace 34 more to finish."]
}

test "39 stretches of 43 are enough, and 38 aren't" {
  var room = barely_finished()
  enough = open_with(room)
  expect enough.texts(css("#traced, #to-go"))
    == ["39 of 43", "That's an elephant. Finish whenever you like."]
  expect enough.is_enabled("Finish")

  room.remove(books_at_hind_foot)
  short = open_with(room)
  expect short.texts(css("#traced, #to-go")) == ["38 of 43", "Trace 1 more to finish."]
  expect short.is_disabled("Finish")
}

test "the finished picture has every line of the furniture, and no other" {
  tab = open_with(parlor)
  tab.click("Finish")
  expect_only_furniture(tab, parlor)
  expect tab.texts(css(".results dd")) == ["42 of 43", "99%", "26"]
  tab.click("Keep arranging")
  expect tab.count(css(".guide")) == 1
}

test "the link that's copied is the one that's shown, and holds the room" {
  tab = open_with(parlor)
  tab.click("Finish")
  tab.click("Copy the link")
  expect tab.copied() == tab.value("Link")
  expect room_in(link_code(tab)) == parlor
}

test "the download has the furniture's lines in order, and no other" {
  tab = open_with(parlor)
  tab.click("Finish")
  tab.click("Download it to print")
  lines = tab.downloads()[0].text().lines().map(line => Text(line))
  expect lines.size == parlor.picture().size + 7
  for layer, shape in parlor.picture() {
    expect lines[5 + layer].ends_with(" d=\"{pen.svg_path(shape.points)}\"/>")
    expect lines[5 + layer].contains("none") == (shape.tone == :line)
  }
}

test "the download is the same wherever the elephant is" {
  files = [Pose {}, Pose { x: 4810 }].map(pose => {
    var room = copy parlor
    room.place_elephant(pose)
    tab = open_with(room)
    tab.click("Finish")
    tab.click("Download it to print")
    Text(tab.downloads()[0].text())
  })

  expect files[0] == files[1]
}

test "the finished picture, its figures, its link and its download leave out hidden pieces" {
  var removed = copy parlor
  for kind in [Kind.clock, :palm] { removed.remove(example_id(kind)) }
  other = open_with(removed)
  other.click("Finish")
  other.click("Download it to print")
  (figures, address) = (other.texts(css(".results dd")), other.value("Link"))
  file = other.downloads()[0].text()
  other.close()

  tab = open_list(parlor)
  for step in ["Hide clock", "Hide palm", "Finish"] { tab.click(step) }
  tab.click("Download it to print")
  expect_only_furniture(tab, removed)
  expect tab.texts(css(".results dd")) == figures
    and figures[0] == "42 of 43"
    and figures[2] == "24"
  expect tab.value("Link") == address and tab.downloads().last()?.text() == file

  tab.click("Hunt on this screen")
  expect tab.is_visible("Where is its trunk?")
  expect_only_furniture(tab, removed)
  tab.click("Hide one yourself")
  tab.click("In the room (26)")
  expect tab.is_visible("Show clock") and tab.is_visible("Show palm")
}

test "a room with a hidden piece and a moved elephant is finished with just the other pieces" {
  tab = take_example_apart()
  tab.click("Hide clock")
  for key in ["m", "right"] { tab.press(key) }
  tab.click("Finish")
  expect tab.texts(css(".results dd")) == ["42 of 43", "94%", "25"]
  expect room_in(link_code(tab)).pose == Pose { x: 4820 }

  var without_clock = copy parlor
  without_clock.remove(example_id(:clock))
  expect_only_furniture(tab, without_clock)
}

test "the finished screen says how many hidden pieces its link leaves out" {
  (hidden, promise, pieces) = each(
    ("clock palm", "This link leaves out 2 hidden pieces.", "24"),
    ("clock", "This link leaves out 1 hidden piece.", "25"),
    ("", "The whole room is in this link.", "26"),
  )
  tab = open_list(parlor)
  for label in hidden.words() { tab.click("Hide {label}") }
  tab.click("Finish")
  expect tab.texts(css(".card p")) == ["{promise} It opens on the hunt, with no guide."]
  expect tab.texts(css(".results dd"))[2] == pieces
}

test "what's said of the link agrees with the room that comes back from it" {
  tries = each(0..16)
  var room = copy parlor, rng = random.new(tries)
  for _ in 0..tries {
    id = parlor.pieces[rng.below(26)].id
    room.set_hidden(id, true)
    if Puzzle.of(room) is none { room.set_hidden(id, false) }
  }

  tab = open_with(room)
  tab.click("Finish")
  kept = room_in(link_code(tab))
  lost = room.pieces.size - kept.pieces.size
  expect tab.screen().contains("whole room") == (kept == room)
  expect tab.screen().contains("leaves out {lost} hidden") == (kept != room)
}

test "a room can't be finished on the strength of a hidden piece" {
  tab = open_list(parlor)
  tab.click("Hide arc lamp")
  expect tab.is_disabled("Finish")
  tab.click("Show arc lamp")
  expect tab.is_enabled("Finish")
}

test "Finish takes the room as it's scored, even in the middle of a drag" {
  var room = barely_finished()
  room.place(books_at_hind_foot, Placement { x: 4500, y: 6100, size: 90, is_flipped: true })
  tab = open_with(room)
  expect tab.is_disabled("Finish")

  press_at(tab, 4500.0, 6100.0)
  move_to(tab, 6480.0, 5210.0)
  expect tab.texts(css("#traced")) == ["39 of 43"]
  tab.press_in("Finish", "enter")
  expect tab.texts(css(".results dd")).first() == "39 of 43"

  tab.pointer_up()
  tab.click("Keep arranging")
  expect tab.texts(css("#traced")) == ["39 of 43"]
  tab.click("Undo")
  expect saved_room(tab) == room
}
