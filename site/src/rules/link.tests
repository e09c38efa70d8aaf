import ./elephant
import ./example

fn contents(room: Room) -> (Pose, List<(Kind, Placement)>) {
  (room.pose, room.pieces.map(piece => (piece.kind, piece.placement)))
}

test "any room comes back from its link" (pose: Pose, pieces: List<(Kind, Placement)>) {
  var room = Room(pose)
  for (kind, placement) in pieces { room.add(kind, placement) }
  expect decode(encode(room)).map(it => contents(it)) == contents(room)
}

test "links that have been sent keep their meaning" {
  code = codec.base64_url([2, 1, 1, 31, 150, 1, 0x25, 0x80, 0, 7, 0, 170])
  cat = Placement { x: 9600, y: 7, turn: -10, size: 150, is_flipped: true }
  expect decode(code).map(it => contents(it))
    == (Pose { stance: :sitting, is_mirrored: true }, [(Kind.cat, cat)])
}

test "kinds and stances keep the numbers that links know them by" {
  kinds = """
    sofa armchair wicker_chair rocking_chair floor_lamp arc_lamp swan_lamp table_lamp curtain
    tied_curtain window pendant tea_table side_table drawers bookcase mirror clock painting bunting
    shelf rug pouffe cushion big_leaf palm vase teapot books guitar umbrella cat
    """
  for number, name in kinds.words().list() { expect Kind.all[number].name == name }
  expect Stance.all[..4] == [Stance.strolling, :trumpeting, :sitting, :tumbling]
}

// A link is scored again when it's opened, so a new drawing or a stricter rule could spoil it.
test "a link from the first version still holds its elephant" {
  code = "AAAaFXgAEyQWRAC0E24AHCABwgC0CmQADOQKFAC0CWQAB7IL6gC0ElUAG-4FMgCxEVoAArwETAC0C0YADOQC"
    + "gAC0FGQAEoQHWAC0HFAAEWIF5gC0GkYAFFAEOAC0D2QAIhoMgAC0AmQAGW4PlgC0BF8AAtAM5AC0DmQAEfgR"
    + "igC0GGwAEyQKWgC0DGQAFQQSmAC0G1oBFnYPRgC0BWQAF94NwAC0HFoBGVAUWgC0BmQACtwPKAC0HVUAHqoP"
    + "oAC8GVoAIsQTugC0AWQABBoUHgC0F0sABBoT7ACoH2QBC1QVfAC0FmQAHUwW2gC0"
  room = decode(code) else panic("the link was refused")
  expect room.pieces.size == 26 and elephant.score(room) >= 42
  expect room.pose == Pose {} and encode(room) == code
}

test "a link that's cut short anywhere is refused" {
  var room = Room(each(Pose {}, Pose { x: 7000, y: 4200, turn: 40, size: 60 }))
  for piece in example.parlor.pieces { room.add(piece.kind, piece.placement) }
  code = encode(room)
  for length in 0..code.size { expect decode(code[..length]) is none }
}

// What a message may leave after a link: spaces, each language's quotation marks, and punctuation.
const strays = `. , ; : ! ? ) ] > " ' “ ” „ ‘ ’ « »`.split(' ').list()
  + ["\u{201a}", "\u{2039}", "\u{203a}", "\u{300d}", "\u{300f}", "\u{301e}", "\u{ff02}"]
  + [" ", "\t", "\n", "\u{a0}", "\u{202f}", "\u{3000}"]

fn run_of_strays(choices: [u8]) -> Text {
  choices.map(choice => strays[choice % strays.size]).join("")
}

test "whatever a message leaves on a link, it opens its own room if it's whole, and else none" (
  pose: Pose,
  pieces: List<(Kind, Placement)>,
  choices: List<u8>,
) {
  var room = Room(pose)
  for (kind, placement) in pieces { room.add(kind, placement) }
  (code, ending) = (encode(room), run_of_strays(choices))
  expect decode(code + ending) == room
  for length in 0..code.size { expect decode(code[..length] + ending) is none }
}

test "each stray mark is ignored at a link's very end, and nowhere else" {
  stray = each(strays)
  code = encode(example.parlor)
  expect decode(code + stray) == example.parlor

  // Base64 itself may be broken into lines.
  if stray != "\n" {
    for at in 0..code.size { expect decode(code[..at] + stray + code[at..]) is none }
  }
}

test "a link's own last character is never taken for punctuation" {
  placement = Placement { x: 0, y: 0, turn: each(0..64) }
  room = Room.furnished([(:cat, placement)])
  expect decode(encode(room)) == room and decode(encode(room) + ".") == room
}

test "a link holds a full room, and no more" {
  (count, is_valid) = each((60, true), (61, false))
  piece = pack(:cat, Placement { x: 0, y: 0 })
  var bytes: List<u8> = [0, 0, u8(count)]
  for _ in 0..count { bytes.extend(piece) }
  expect (decode(codec.base64_url(bytes)) is not none) == is_valid
}

test "a link is refused if it has a stance, a kind, a size, a place or a turn that can't be" {
  (at, byte) = each((0, 4), (3, 32), (4, 49), (4, 201), (6, 0x26), (8, 0x1a), (10, 2))
  var bytes: List<u8> = [0, 0, 1, 31, 100, 0, 0, 0, 0, 0, 0, 180]
  expect decode(codec.base64_url(bytes)) is not none
  bytes[at] = u8(byte)
  expect decode(codec.base64_url(bytes)) is none
}

// An empty room, whose mirrored sitting elephant is at (x, 420), turned 40 degrees.
fn placed_link(x: u16, size: u8) -> Text {
  codec.base64_url([130, 1, 0, size, u8(x / 256), u8(x % 256), 0x10, 0x68, 0, 220])
}

test "a link with a placed elephant keeps its meaning" {
  pose = Pose { stance: :sitting, is_mirrored: true, x: 7000, y: 4200, turn: 40, size: 60 }
  expect decode(placed_link(7000, 60)) == Room(pose)
}

test "a link is refused if its elephant crosses the margin, or has a size that can't be" {
  (x, size) = each((9000, 60), (65_535, 60), (7000, 59), (7000, 141), (7000, 0))
  expect decode(placed_link(u16(x), u8(size))) is none
}
