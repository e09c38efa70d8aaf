// What the tests share.
import json
import test_tabs { BrowserTab, css, open_tab }
import ./rules/example { parlor }
import ./rules/furniture { Kind }
import ./rules/innocence { Doubt }
import ./rules/link
import ./rules/pen
import ./rules/placement { Placement }
import ./rules/room { Room }

// The bookcase is 140 pixels wide and 308 high. Here its left side runs up the front of the trunk,
// which is stretches 8 and 9, and its right side up the front leg, which is 33 to 35.
pub const bookcase_by_front_leg = (Kind.bookcase, Placement { x: 3200, y: 3900 })

pub fn at(x: Int, y: Int) -> Placement { Placement { x, y } }

// The dresser is 189 pixels high, so this one stands at y = 5000 and has its top at 3110.
pub const dresser = (Kind.drawers, at(8600, 4055))

// What's odd about each of these pieces, from the back to the front.
pub fn doubts(pieces: [(Kind, Placement)]) -> List<List<Doubt>> {
  innocence.judge(Room.furnished(pieces)).map(verdict => verdict.doubts)
}

// The id of the example's piece of this kind. Where there are two, it's the one in front.
pub fn example_id(kind: Kind) -> Int {
  parlor.pieces.last_where(piece => piece.kind == kind)?.id else panic("the example has none")
}

// The example without the shelf along its back, which leaves just the 39 stretches that it needs.
pub fn barely_finished() -> Room {
  var room = copy parlor
  room.remove(example_id(:shelf))
  room
}

// Opens the page as someone who left this room there.
pub fn open_with(room: Room) -> BrowserTab {
  tab = open_tab("/")
  tab.store(:unsent, "room", json.encode(room))
  tab.reload()
  tab
}

// The same, with the list of its pieces open.
pub fn open_list(room: Room) -> BrowserTab {
  tab = open_with(room)
  tab.click("In the room ({room.pieces.size})")
  tab
}

// Takes apart the first screen's finished room as a newcomer would, and opens its list.
pub fn take_example_apart() -> BrowserTab {
  tab = open_tab("/")
  for step in ["hunt in a finished room", "Give up", "Take this room apart", "In the room (26)"] {
    tab.click(step)
  }

  tab
}

// The code of the link that the finished screen shows.
pub fn link_code(tab: BrowserTab) -> Text {
  address = tab.value("Link")
  (page, some(code)) = address.cut_text("/#hunt=") else panic("it isn't a link to a hunt")
  expect page.starts_with("http")
  code
}

pub fn room_in(code: Str) -> Room { link.decode(code) else panic("the link was refused") }

pub fn saved_room(tab: BrowserTab) -> Room {
  text = tab.stored(:unsent, "room") else return Room()
  json.try_decode<Room>(text) else panic("the saved room can't be read")
}

// The kinds that are drawn, from the back to the front.
pub fn drawn_kinds(tab: BrowserTab) -> List<Text> {
  List.filled_by(tab.count(css(".piece")), index => {
    tab.attribute(css(".piece:nth-child({index + 1})"), "data-kind") else ""
  })
}

pub fn traced_numbers(tab: BrowserTab) -> List<Text> { tab.texts(css(".stretch.traced text")) }

// The placement of the piece at this layer of the saved room.
pub fn placed(tab: BrowserTab, layer: Int = 0) -> Placement {
  saved_room(tab).pieces[layer].placement
}

pub fn press_at(tab: BrowserTab, x: F64, y: F64) {
  tab.point_at(css(".room"), x, y)
  tab.pointer_down()
}

pub fn move_to(tab: BrowserTab, x: F64, y: F64) { tab.point_at(css(".room"), x, y) }

pub fn click_at(tab: BrowserTab, x: F64, y: F64) {
  press_at(tab, x, y)
  tab.pointer_up()
}

// The picture has the room's own lines, in order, and otherwise only the wall and the floor.
// The lens of a hunt is a wash, which shows only for the keyboard.
pub fn expect_only_furniture(tab: BrowserTab, room: Room) {
  expect tab.count(css(".room > :not(defs, .lens)")) == 3 and tab.count(css(".room > rect")) == 2
  expect tab.count(css(".furniture *")) == room.pieces.size + room.picture().size
  for layer, piece in room.pieces {
    for index, shape in piece.shapes() {
      drawn = css(".piece:nth-child({layer + 1}) > .tone-{shape.tone.name}:nth-child({index + 1})")
      expect tab.attribute(drawn, "d") == pen.svg_path(shape.points)
    }
  }
}

pub fn press_times(tab: BrowserTab, key: Str, count: Int) {
  for _ in 0..count { tab.press(key) }
}

// Opens the page on this room, with its elephant selected.
pub fn open_with_elephant(room: Room) -> BrowserTab {
  tab = open_with(room)
  tab.click("Move the elephant")
  tab
}

// The name of what's selected, if anything is.
pub fn selected_name(tab: BrowserTab) -> Text? { only_text(tab, ".toolbar h2") }

// What the toolbar says beside that name.
pub fn size_and_turn(tab: BrowserTab) -> Text? { only_text(tab, "#size-and-turn") }

fn only_text(tab: BrowserTab, selector: Str) -> Text? {
  texts = tab.texts(css(selector))
  expect texts.size <= 1
  texts.first()
}

pub fn is_elephant_selected(tab: BrowserTab) -> Bool { selected_name(tab) == "Elephant" }
