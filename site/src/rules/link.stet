// Packs a room into the text of a link, and back. The bytes are the stance, whether it's mirrored,
// the number of pieces, the elephant's placement if it has been moved, and then the pieces from the
// back to the front. Hidden pieces are left out.
import codec
import unicode
import ./furniture { Kind }
import ./placement { Across, Down, Placement, Scale, Turn }
import ./pose { Pose, Stance }
import ./room { Room }

const header_size = 3
const placed_header_size = 10
const piece_size = 9

// This is added to the stance when a placement follows. So a link that's cut short can't pass for
// one whose elephant hasn't moved, and an older page refuses the link and doesn't misread it.
const placed_flag = 128

pub fn encode(room: Room) -> Text {
  shown = room.shown()

  var bytes = pack_header(room.pose, u8(shown.size))
  for piece in shown { bytes.append(pack(piece.kind, piece.placement)) }
  codec.base64_url(bytes)
}

// It's none for a link that has been cut short, or holds anything that a room can't.
pub fn decode(code: Str) -> Room? {
  bytes = try codec.from_base64(unicode.split_suffix_where(code, is_stray).0)
  header = try unpack_header(bytes)
  if bytes.size != header.size + Int(header.count) * piece_size { return none }

  var room = Room(header.pose)
  for packed in bytes[header.size..].chunks(piece_size) {
    (kind, placement) = try unpack(packed)
    _ = try room.add(kind, placement)
  }

  room
}

// What a message may leave on the end of a link. None of it is base64, so no room is lost with it.
fn is_stray(mark: Char) -> Bool {
  mark.is_space()
    or is_quotation_mark(mark)
    or mark is '.' | ',' | ';' | ':' | '!' | '?' | ')' | ']' | '>'
}

// These are the characters that Unicode gives the property Quotation_Mark.
fn is_quotation_mark(mark: Char) -> Bool {
  mark is '"' | '\'' | '«' | '»' | '\u{2018}'..='\u{201f}' | '\u{2039}' | '\u{203a}' | '\u{2e42}'
    | '\u{300c}'..='\u{300f}' | '\u{301d}'..='\u{301f}' | '\u{fe41}'..='\u{fe44}' | '\u{ff02}'
    | '\u{ff07}' | '\u{ff62}' | '\u{ff63}'
}

fn flag(is_on: Bool) -> u8 {
  if is_on { 1 } else { 0 }
}

// The elephant, the number of pieces, and how many bytes it took to say so.
data Header { pose: Pose, count: u8, size: Size }

fn pack_header(pose: Pose, count: u8) -> List<u8> {
  stance = u8(Int(pose.stance))
  if pose == Pose { stance: pose.stance, is_mirrored: pose.is_mirrored } {
    return [stance, flag(pose.is_mirrored), count]
  }

  var bytes: List<u8> = [stance + placed_flag, flag(pose.is_mirrored), count, u8(pose.size)]
  put_place_and_turn(edit bytes, pose.placement())
  bytes
}

fn unpack_header(bytes: [u8]) -> Header? {
  [first, mirrored, count, ..] = bytes else return none
  stance = try Stance.all.get(first % placed_flag)
  if first < placed_flag {
    return Header { pose: Pose { stance, is_mirrored: mirrored != 0 }, count, size: header_size }
  }

  placement = try read_placement(try bytes.get(header_size), mirrored, bytes[header_size + 1..])
  Header { pose: try Pose.of(stance, placement), count, size: placed_header_size }
}

fn pack(kind: Kind, placement: Placement) -> List<u8> {
  var bytes: List<u8> = [u8(Int(kind)), u8(placement.size), flag(placement.is_flipped)]
  put_place_and_turn(edit bytes, placement)
  bytes
}

fn unpack(bytes: [u8]) -> (Kind, Placement)? {
  [kind, size, flipped, ..] = bytes else return none
  (try Kind.all.get(kind), try read_placement(size, flipped, bytes[3..]))
}

fn put_place_and_turn(edit bytes: List<u8>, placement: Placement) {
  bytes.put_be16(u16(placement.x))
  bytes.put_be16(u16(placement.y))
  bytes.put_be16(u16(placement.turn + 180))
}

fn read_placement(size: u8, flipped: u8, place_and_turn: [u8]) -> Placement? {
  Placement {
    x: try Across.of(try place_and_turn.be16(0)),
    y: try Down.of(try place_and_turn.be16(2)),
    turn: try Turn.of(Int(try place_and_turn.be16(4)) - 180),
    size: try Scale.of(size),
    is_flipped: flipped != 0,
  }
}

// A link gives away nothing about a hidden piece, even that there is one.
pub proof fn a_link_holds_only_what_shows(room: Room, other: Room) {
  require room.pose == other.pose, room.shown() == other.shown()
  claim encode(room) == encode(other)
}

// Packing rounds nothing, so an edge that just counted for the player counts for the friend too.
pub proof fn a_piece_survives_packing(kind: Kind, placement: Placement) {
  claim pack(kind, placement).size == piece_size
  claim unpack(pack(kind, placement)) == some((kind, placement))
}

// Nor does it round the elephant's placing, whatever pieces follow.
pub proof fn the_elephant_survives_packing(pose: Pose, count: u8, bytes: [u8]) {
  spec packed = pack_header(pose, count)

  require bytes.starts_with(pack_header(pose, count))

  claim unpack_header(bytes) == some(Header { pose, count, size: packed.size })

  prove every at in 0..packed.size { bytes[at] == packed[at] }
  if packed.size == placed_header_size {
    prove bytes[0] % placed_flag == Int(pose.stance) and bytes[0] >= placed_flag
    prove bytes[4..].be16(0) == u16(pose.x) and bytes[4..].be16(2) == u16(pose.y)
    prove bytes[4..].be16(4) == u16(pose.turn + 180)
    prove read_placement(bytes[3], bytes[1], bytes[4..]) == pose.placement()
    prove Pose.of(pose.stance, pose.placement()) == pose
  }
}
