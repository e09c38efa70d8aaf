import ./elephant
import ./example

fn contents(room: Room) -> (Pose, List<(Kind, Placement)>) {
  (room.pose, room.pieces.map(piece => (piece.kind, piece.placement)))
}

test "any room comes back from its link" (pose: Pose, pieces: List<(Kind, Placement)>) {
  var room = Room(pose)
  for (kind, placement) in pieces { room.add(kind, placement) }
  expect decode(encode(room)).map(it => contents(it)) == contents(room)
}

test "links that have been sent keep their meaning" {
  code = codec.base64_url([2, 1, 1, 31, 150, 1, 0x25, 0x80, 0, 7, 0, 170])
  cat = Placement { x: 9600, y: 7, turn: -10, size: 150, is_flipped: true }
  expect decode(code).map(it => contents(it))
    == (Pose { stance: :sitting, is_mirrored: true }, [(Kind.cat, cat)])
}

test "kinds and stances keep the numbers that links know them by" {
  kinds = """
    sofa armchair wicker_chair rocking_chair floor_lamp arc_lamp swan_lamp table_lamp curtain
    tied_curtain window pendant tea_table side_table drawers bookcase mirror clock painting bunting
    shelf rug pouffe cushion big_leaf palm vase teapot books guitar umbrella cat
    """
  for number, name in kinds.words().list() { expect Kind.all[number].name == name }
  expect Stance.all[..4] == [Stance.strolling, :trumpeting, :sitting, :tumbling]
}

// A link is scored again when it's opened, so a new drawing or a stricter rule could spoil it.
test "a link from the first version still holds its elephant" {
  code = "AAAaFXgAEyQWRAC0E24AHCABwgC0CmQADOQKFAC0CWQAB7IL6gC0ElUAG-4FMgCxEVoAArwETAC0C0YADOQC"
    + "gAC0FGQAEoQHWAC0HFAAEWIF5gC0GkYAFFAEOAC0D2QAIhoMgAC0AmQAGW4PlgC0BF8AAtAM5AC0DmQAEfgR"
    + "igC0GGwAEyQKWgC0DGQAFQQSmAC0G1oBFnYPRgC0BWQAF94NwAC0HFoBGVAUWgC0BmQACtwPKAC0HVUAHqoP"
    + "oAC8GVoAIsQTugC0AWQABBoUHgC0F0sABBoT7ACoH2QBC1QVfAC0FmQAHUwW2gC0"
  room = decode(code) else panic("the link was refused")
  expect room.pieces.size == 26 and elephant.score(room) >= 42
}

test "a link that's cut short anywhere is refused" {
  code = encode(example.parlor)
  for length in 0..code.size { expect decode(code[..length]) is none }
}

test "a link holds a full room, and no more" {
  (count, is_valid) = each((60, true), (61, false))
  piece = pack(:cat, Placement { x: 0, y: 0 })
  var bytes: List<u8> = [0, 0, u8(count)]
  for _ in 0..count { bytes.extend(piece) }
  expect (decode(codec.base64_url(bytes)) is not none) == is_valid
}

test "a link is refused if it has a stance, a kind, a size, a place or a turn that can't be" {
  (at, byte) = each((0, 4), (3, 32), (4, 49), (4, 201), (6, 0x26), (8, 0x1a), (10, 2))
  var bytes: List<u8> = [0, 0, 1, 31, 100, 0, 0, 0, 0, 0, 0, 180]
  expect decode(codec.base64_url(bytes)) is not none
  bytes[at] = u8(byte)
  expect decode(codec.base64_url(bytes)) is none
}
