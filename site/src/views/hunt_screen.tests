import codec
import test_tabs { BrowserTab, css, open_tab }
import ../helpers {
  bookcase_by_front_leg, click_at, drawn_kinds, expect_only_furniture, link_code, open_with,
  press_times, room_in, saved_room, size_and_turn, traced_numbers,
}
import ../rules/example { parlor }
import ../rules/placement { Placement }
import ../rules/pose { Pose }

with test_tabs

fn open_hunt() -> BrowserTab { open_tab("/#hunt={link.encode(parlor)}", browser: "friend") }

fn words(tab: BrowserTab) -> List<Text> { tab.texts(css("#question, #feedback")) }

test "a friend's link opens on the same picture, with nothing that gives it away" {
  maker = open_with(parlor)
  maker.click("Finish")
  friend = open_tab("/#hunt={link_code(maker)}", browser: "friend")
  expect_only_furniture(friend, parlor)
  expect words(friend) == ["Where is its trunk?", "Click or tap it in the picture."]
  expect saved_room(friend) == Room()
}

test "a friend misses, finds each part, and is shown the elephant" {
  tab = open_hunt()
  click_at(tab, 500.0, 500.0)
  expect words(tab) == ["Where is its trunk?", "Cold. Try somewhere else. 1 miss so far."]
  click_at(tab, 6000.0, 3000.0)
  expect words(tab)[1] == "That's elephant, but not its trunk. 2 misses so far."
  click_at(tab, 1900.0, 2800.0)
  expect words(tab)[1] == "Warm! That's close. 3 misses so far."
  expect tab.count(css(".miss")) == 1 and tab.count(css(".telltales path")) == 0

  click_at(tab, 2680.0, 3700.0)
  expect words(tab) == ["Where is its ear?", "Yes, that's its trunk."]
  expect tab.texts(css(".checklist .success")) == ["trunk"]
  expect tab.count(css(".telltales path")) == 9 and tab.count(css(".found[data-part=trunk]")) == 9
  expect tab.count(css(".miss, .silhouette")) == 0

  click_at(tab, 4200.0, 2700.0)
  click_at(tab, 7400.0, 3600.0)
  click_at(tab, 500.0, 500.0)
  expect words(tab)
    == ["You found the elephant!", "You spotted 3 of 3 parts, with 3 misses and 0 squints."]
  expect tab.count(css(".telltales .found")) == 42 and tab.count(css(".silhouette")) == 1
}

test "a double click is one guess" {
  tab = open_hunt()
  tab.point_at(css(".room"), 2680.0, 3700.0)
  tab.double_click(css(".room"))
  expect words(tab) == ["Where is its ear?", "Yes, that's its trunk."]
}

test "the keys move a lens and guess with it" {
  tab = open_hunt()
  tab.focus(css(".room"))
  for _ in 0..10 { tab.press("left") }
  tab.press("down")
  expect (tab.attribute(css(".lens"), "cx"), tab.attribute(css(".lens"), "cy"))
    == (some("2800"), some("3400"))
  tab.press("enter")
  expect words(tab)[0] == "Where is its ear?"
}

test "squinting fades the other lines three times, and giving up shows the answer" {
  tab = open_hunt()
  for _ in 0..3 { tab.click("Squint") }
  expect tab.is_disabled("Squint") and tab.count(css(".squint-3")) == 1
  expect tab.count(css(".telltales path")) == 42 and tab.count(css(".found")) == 0
  tab.click("Give up")
  expect words(tab)
    == ["It was here all along.", "You spotted 0 of 3 parts, with 0 misses and 3 squints."]
  expect tab.count(css(".silhouette")) == 1
}

// Ten pieces on the trumpeting elephant. They trace one stretch too few, since specks don't count.
const one_short = "AQAKD2cBHlsQjQC0D30AFX4OxQC0BYEAGYYR2ACzEG0BE24LZAC-D20AGGIYagC0CW0BDPYIVgCt"
  + "Ck4AEFYKYwC0F2IAD5EPUgB8EUwACywFmAC2BlcAH34LVAC0"

test "a link that's damaged says so, and has no room to take apart" {
  code = each("", "x!", link.encode(parlor)[..100], one_short[..one_short.size - 8])
  tab = open_tab("/#hunt={code}")
  expect tab.is_visible("There's no elephant in this link")
  expect tab.has_text(css("main"), "cut short") and not tab.is_visible("Take this room apart")
  tab.click("Hide one yourself")
  expect tab.count(css(".guide")) == 1
}

test "a whole link opens with a message's punctuation on its end" {
  ending = each(".", ")", "%20", "!", "%22", ").%20", "%2E%5d%3E", "%E2%80%9D", "%C2%A0%C2%BB")
  tab = open_tab("/#hunt={link.encode(parlor)}{ending}")
  expect tab.is_visible("Where is its trunk?")
  tab.click("Give up")
  tab.click("Take this room apart")
  tab.click("In the room (26)")
  expect tab.texts(css("#traced, #innocence")) == ["42 of 43", "99%"]
  expect tab.count(css(".entry .warning")) == 1
  expect tab.count(css(".entry:has(.warning)", showing: "Arc lamp")) == 1
  expect saved_room(tab) == parlor
}

test "punctuation on its end doesn't mend a link that's cut short or too long" {
  whole = link.encode(parlor)
  code = each(whole[..whole.size - 8], "{whole}AAAA", "{whole}.AAAA", "{whole}%", "{whole}(")
  tab = open_tab("/#hunt={code}{each("", ".")}")
  expect tab.has_text(css("main"), "may have been cut short")
}

test "punctuation on its end doesn't keep an unfinished room from being taken apart" {
  tab = open_tab("/#hunt=AAACBGQAH0ARlAC0FWQAG1gUtAC0.")
  expect tab.has_text(css("main"), "Its furniture traces 0 of 43 stretches")
  tab.click("Take this room apart")
  expect drawn_kinds(tab) == ["floor_lamp", "rug"]
}

test "a link with too little elephant in it gives its count, and no hunt" {
  (code, count, more) = each(
    (one_short, "38 of 43", 1),
    (link.encode(Room.furnished([bookcase_by_front_leg])), "5 of 43", 34),
    (link.encode(Room(Pose { stance: :tumbling })), "0 of 38", 35),
  )
  tab = open_tab("/#hunt={code}")
  expect tab.texts(css("h1, p")) == [
    "This room doesn't hold enough of an elephant yet",
    "Its furniture traces {count} stretches, and a hunt needs {more} more.",
  ]
  expect tab.count(css(".room, #question")) == 0 and tab.is_visible("Take this room apart")
  tab.click("Hide one yourself")
  expect tab.count(css(".guide")) == 1 and saved_room(tab) == Room()
}

test "a room that falls short can be taken apart, and asks before it replaces the player's own" {
  tab = open_tab("/")
  tab.click("Add sofa")
  tab.visit("/#hunt={one_short}")
  tab.click("Take this room apart")
  expect tab.has_text(css("dialog"), "Replace your room?")
  tab.click("Cancel")
  expect saved_room(tab).pieces.map(piece => piece.kind) == [:sofa]

  tab.click("Take this room apart")
  tab.click("Replace it")
  expect saved_room(tab).pose == Pose { stance: :trumpeting } and drawn_kinds(tab).size == 10
  expect tab.texts(css("#traced, #to-go")) == ["38 of 43", "Trace 1 more to finish."]
  expect tab.is_disabled("Finish") and not traced_numbers(tab).has("7")
  tab.click("Undo")
  expect drawn_kinds(tab) == ["sofa"]
}

test "a hunt on the same screen starts afresh each time, and Back leaves it" {
  tab = open_with(parlor)
  tab.click("Finish")
  tab.click("Hunt on this screen")
  tab.click("Give up")
  tab.back()
  tab.click("Hunt on this screen")
  expect words(tab)[0] == "Where is its trunk?"
  tab.click("Hide one yourself")
  expect tab.count(css(".guide")) == 1
}

test "a newcomer can hunt in the example, and then take it apart" {
  tab = open_tab("/")
  tab.click("hunt in a finished room")
  expect words(tab)[0] == "Where is its trunk?"
  tab.click("Give up")
  tab.click("Take this room apart")
  expect tab.texts(css("#traced")) == ["42 of 43"] and saved_room(tab) == parlor
}

test "taking a room apart asks before it replaces the player's own" {
  tab = open_with(Room.furnished([bookcase_by_front_leg]))
  tab.visit("/#hunt={link.encode(parlor)}")
  tab.click("Give up")
  tab.click("Take this room apart")
  expect tab.has_text(css("dialog"), "until you leave the page, or change the room in another tab")
  tab.click("Cancel")
  expect saved_room(tab).pieces.size == 1

  tab.click("Take this room apart")
  tab.click("Replace it")
  expect drawn_kinds(tab).size == 26
  tab.click("Undo")
  expect drawn_kinds(tab) == ["bookcase"]
}

fn mirrored_parlor() -> Room {
  var room = Room(Pose { is_mirrored: true })
  for piece in parlor.pieces {
    room.add(piece.kind, Placement { ..piece.placement.flipped(), x: 9600 - piece.placement.x })
  }

  room
}

test "the hunt and its answer follow the elephant that the link names" {
  tab = open_tab("/#hunt={link.encode(mirrored_parlor())}")
  click_at(tab, 2680.0, 3700.0)
  expect words(tab)[0] == "Where is its trunk?"
  click_at(tab, 6920.0, 3700.0)
  expect words(tab)[0] == "Where is its ear?"
  tab.click("Give up")
  expect tab.attribute(css(".silhouette circle"), "cx") == "6480"
}

test "a miss is marked where it was made" {
  tab = open_hunt()
  tab.press_in(css(".room"), "enter")
  expect tab.attribute(css(".miss"), "cx") == "4800" and tab.attribute(css(".miss"), "cy") == "3200"
}

test "the ink that's colored for the tail is the wicker chair's right-hand edge" {
  tab = open_hunt()
  tab.click("Give up")
  path = tab.attribute(css(".telltales path:last-child"), "d") else panic("it has no path")
  for pair in path[1..].replace("M", "L").split('L') {
    (x, y) = pair.cut(' ')
    expect 7300 <= (x.to_int() else 0) <= 7460 and 3200 <= ((y else "").to_int() else 0) <= 4000
  }
}

// Fourteen pieces in the bottom right corner, in a link from before elephants could be placed.
const in_the_corner =
  "AAAOHVQAF1MSKADSEFoAGl4NJQCqEVoAG2MOQwCyAnQBG9kTawC9HYUAF6AMsADSF4AAGZIUqADaGXMA"
    + "Ff8NAQC5HVwAHr0VvADSEXQAGpoOLgC7GGgAEn0POQC0HoMBGL0VtQCCBV8AHJYTmAC0HlYAHjoUWwDSE4MAG2gP3wCy"

const cornered = Pose { x: 7000, y: 4200, turn: 40, size: 60 }

fn cornered_room() -> Room {
  var room = room_in(in_the_corner)
  room.place_elephant(cornered)
  room
}

test "an old link's room is finished by moving its elephant, and a reload keeps that" {
  tab = open_tab("/#hunt={in_the_corner}")
  expect tab.has_text(css("main"), "traces 2 of 43 stretches")
  tab.click("Take this room apart")
  tab.click("Move the elephant")
  for (key, count) in [("-", 8), ("e", 8), ("shift+right", 11), ("shift+down", 5)] {
    press_times(tab, key, count)
  }

  traced = traced_numbers(tab)
  expect traced.size >= 39 and tab.is_enabled("Finish") and saved_room(tab) == cornered_room()
  tab.reload()
  tab.click("Move the elephant")
  expect traced_numbers(tab) == traced and tab.is_enabled("Finish")
  expect size_and_turn(tab) == "60% size, turned 40°"
}

test "a friend hunts the elephant as it was placed, and can take it apart as it was" {
  maker = open_with(cornered_room())
  maker.click("Move the elephant")
  traced = traced_numbers(maker)
  maker.click("Finish")
  expect_only_furniture(maker, cornered_room())
  tab = open_tab("/#hunt={link_code(maker)}", browser: "friend")
  expect_only_furniture(tab, cornered_room())
  expect tab.attribute(css(".lens"), "cx") == "4800" and tab.attribute(css(".lens"), "cy") == "3200"

  for (x, y, reply) in [
    (2440.0, 2180.0, "Cold. Try somewhere else. 1 miss so far."),
    (5600.0, 3600.0, "Yes, that's its trunk."),
    (7200.0, 3800.0, "Yes, that's its ear."),
    (8550.0, 5300.0, "Warm! That's close. 2 misses so far."),
    (8430.0, 5290.0, "You spotted 3 of 3 parts, with 2 misses and 0 squints."),
  ] {
    click_at(tab, x, y)
    expect words(tab)[1] == reply
  }

  // The eye starts 168 pixels left of the pivot, and 80 above it.
  eye = ["cx", "cy", "r"].map(name => tab.attribute(css(".silhouette circle"), name) else "")
  expect eye == ["6536", "3184", "42"] and tab.count(css(".telltales .found")) == traced.size

  tab.click("Take this room apart")
  expect saved_room(tab) == cornered_room() and traced_numbers(tab) == traced
}

test "a link that's altered to push the elephant out, or to shrink it too far, can't be read" {
  var bytes = codec.from_base64(link.encode(cornered_room())) else panic("it isn't base 64")

  // After the first three bytes come the size, and then x, which 0x2328 makes 900 pixels.
  if each(false, true) { bytes[3] = 59 } else { (bytes[4], bytes[5]) = (0x23, 0x28) }
  tab = open_tab("/#hunt={codec.base64_url(bytes)}")
  expect tab.is_visible("There's no elephant in this link")
}
