import ./geometry { Bounds }
import ./shape { Tone, bounds_of }

const spot = Placement { x: 4000, y: 3000 }

fn kinds(room: Room) -> List<Kind> { room.pieces.map(piece => piece.kind) }

test "pieces are added in front, and can be restacked and removed" {
  var room = Room()
  for kind in [Kind.sofa, :cat, :vase] { room.add(kind, spot) }
  room.restack(3, 0)
  expect kinds(room) == [:vase, :sofa, :cat]
  room.restack(3, 99)
  room.restack(2, -1)
  expect kinds(room) == [:cat, :sofa, :vase]
  room.remove(1)
  room.remove(1)
  expect kinds(room) == [:cat, :vase]
  expect room.add(:rug, spot) == 4
}

test "a room holds 60 pieces" {
  var room = Room()
  for _ in 0..60 { expect room.add(:cat, spot) is not none }
  expect room.add(:cat, spot) is none
}

test "a piece's shapes are its drawing, where the piece stands" {
  books = Piece { id: 1, kind: :books, placement: spot.sized(200) }
  outline = bounds_of(books.shapes())

  // The pile is drawn 80 pixels wide and 43 high.
  expect outline == Bounds { left: 3200, top: 2570, right: 4800, bottom: 3430 }
}

test "the picture has the pieces from the back to the front, and twins twice" {
  room = Room.furnished([(:books, spot), (:shelf, spot), (:books, spot)])
  books = [Tone.sky, :rose, :gold, :line, :line, :line, :line]
  expect room.picture().map(shape => shape.tone) == books[..] + [Tone.wood, :wood, :wood] + books
}

test "a hidden piece leaves the picture, but not the room" {
  start = Room.furnished([(:books, spot), (:shelf, spot.turned_by(9).flipped()), (:cat, spot)])
  var room = copy start
  room.set_hidden(2, true)
  expect room.picture() == Room.furnished([(:books, spot), (:cat, spot)]).picture()
  expect kinds(room) == [:books, :shelf, :cat]
  room.set_hidden(2, false)
  expect room == start
}
