// Packs a room into the text of a link, and back. The bytes are the stance, whether it's mirrored,
// the number of pieces, and then the pieces from the back to the front.
import codec
import ./furniture { Kind }
import ./placement { Across, Down, Placement, Scale, Turn }
import ./pose { Pose, Stance }
import ./room { Room }

const header_size = 3
const piece_size = 9

pub fn encode(room: Room) -> Text {
  var bytes: List<u8> = [
    u8(Int(room.pose.stance)),
    flag(room.pose.is_mirrored),
    u8(room.pieces.size),
  ]
  for piece in room.pieces { bytes.append(pack(piece.kind, piece.placement)) }
  codec.base64_url(bytes)
}

// It's none for a link that has been cut short, or holds anything that a room can't.
pub fn decode(code: Str) -> Room? {
  bytes = try codec.from_base64(code)
  [stance, mirrored, count, ..] = bytes else return none
  if bytes.size != header_size + Int(count) * piece_size { return none }

  var room = Room(Pose { stance: try Stance.all.get(stance), is_mirrored: mirrored != 0 })
  for packed in bytes[header_size..].chunks(piece_size) {
    (kind, placement) = try unpack(packed)
    _ = try room.add(kind, placement)
  }

  room
}

fn flag(is_on: Bool) -> u8 {
  if is_on { 1 } else { 0 }
}

fn pack(kind: Kind, placement: Placement) -> List<u8> {
  var bytes: List<u8> = [u8(Int(kind)), u8(placement.size), flag(placement.is_flipped)]
  bytes.put_be16(u16(placement.x))
  bytes.put_be16(u16(placement.y))
  bytes.put_be16(u16(placement.turn + 180))
  bytes
}

fn unpack(bytes: [u8]) -> (Kind, Placement)? {
  [kind, size, flipped, ..] = bytes else return none
  placement = Placement {
    x: try Across.of(try bytes.be16(3)),
    y: try Down.of(try bytes.be16(5)),
    turn: try Turn.of(Int(try bytes.be16(7)) - 180),
    size: try Scale.of(size),
    is_flipped: flipped != 0,
  }

  (try Kind.all.get(kind), placement)
}

// Packing rounds nothing, so an edge that just counted for the player counts for the friend too.
pub proof fn a_piece_survives_packing(kind: Kind, placement: Placement) {
  claim pack(kind, placement).size == piece_size
  claim unpack(pack(kind, placement)) == some((kind, placement))
}
