// A room is its furniture, from the back to the front, and the elephant that it traces.
import json { Json }
import ./furniture { Kind }
import ./geometry { Point }
import ./placement { Placement }
import ./pose { Pose }
import ./shape { Shape }

// This keeps a room quick to score, and its link short enough to send.
pub const most_pieces = 60

// A *hidden* piece is one that the player has switched off. It keeps its place and its layer in the
// room, but it's no part of the picture. One that's only behind others is *covered*.
pub data Piece { key id: Int, kind: Kind, placement: Placement, is_hidden: Bool = false }

pub fn Piece.shapes(self) -> List<Shape> {
  claim result.size == @kind.drawing().size
  claim every index, drawn in @kind.drawing() {
    result[index].tone == drawn.tone and result[index].points == @placement.apply(drawn.points)
  }

  @kind.drawing().map(shape => Shape(shape.tone, @placement.apply(shape.points)))
}

pub type Room {
  pub readonly pose: Pose = Pose {},
  pub readonly pieces: List<Piece> = [],
  next_id: Int = 1,
}
  claim @pieces.size <= most_pieces
  claim every piece in @pieces { piece.id < @next_id }
  // allow(slow-guard): the first claim limits a room to a few dozen pieces.
  claim every later in 0..@pieces.size {
    every earlier in 0..later { @pieces[earlier].id != @pieces[later].id }
  }

pub Room is Json

pub fn Room.new(pose: Pose = Pose {}) -> Room { Room { pose } }

pub fn Room.furnished(pieces: [(Kind, Placement)]) -> Room {
  var room = Room()
  for (kind, placement) in pieces {
    _ = room.add(kind, placement) else panic("a room can't hold so many pieces")
  }

  room
}

pub fn Room.is_full(self) -> Bool { @pieces.size >= most_pieces }

pub fn Room.layer_of(self, id: Int) -> Size? {
  claim match result {
    some(layer) => @pieces[layer].id == id
    none => every piece in @pieces { piece.id != id }
  }

  @pieces.find_where(piece => piece.id == id)
}

pub fn Room.piece(self, id: Int) -> Piece? { @pieces[try @layer_of(id)] }

// The pieces that are in the picture, from the back to the front.
pub fn Room.shown(self) -> List<Piece> {
  claim result == @pieces.filter(piece => not piece.is_hidden)

  @pieces.filter(piece => not piece.is_hidden)
}

spec fn shape_count(pieces: [Piece]) -> Int { pieces.sum(piece => piece.kind.drawing().size) }

// Everything that's drawn and scored. The elephant has no say in it.
pub fn Room.picture(self) -> List<Shape> {
  // It's the shapes of the shown pieces and nothing else. Each comes once, in its drawing's order,
  // after those of all the pieces behind its own.
  spec shown = @shown()
  claim result.size == shape_count(shown) by { shapes_add_up(shown) }
  claim every layer, piece in shown {
    result[shape_count(shown[..layer])..shape_count(shown[..layer + 1])] == piece.shapes()
  } by {
    shapes_come_in_order(shown, layer)
  }

  @shown().flat_map(piece => piece.shapes())
}

// Puts a piece in front of the rest, and gives its id. A full room is left as it was.
pub fn Room.add(edit self, kind: Kind, placement: Placement) -> ignorable Int? {
  claim (result is none) == (old @pieces.size == 60)
  claim match result {
    some(id) => @pieces == old @pieces + [Piece { id, kind, placement }]
    none => identical(self, old self)
  }

  claim @pose == old @pose

  if @is_full() { return none }
  @pieces.push(Piece { id: @next_id, kind, placement })
  @next_id += 1
  @next_id - 1
}

pub fn Room.place(edit self, id: Int, placement: Placement) {
  claim @pose == old @pose and @pieces.size == old @pieces.size
  claim every layer, piece in old @pieces {
    @pieces[layer] == if piece.id == id { Piece { ..piece, placement } } else { piece }
  }

  @pieces[@layer_of(id) else return].placement = placement
}

pub fn Room.set_hidden(edit self, id: Int, is_hidden: Bool) {
  // No piece is moved or restacked, and the elephant stays where it is.
  claim identical(self, Room { ..old self, pieces: @pieces }) and @pieces.size == old @pieces.size
  claim every layer, piece in old @pieces {
    @pieces[layer] == if piece.id == id { Piece { ..piece, is_hidden } } else { piece }
  }

  @pieces[@layer_of(id) else return].is_hidden = is_hidden
}

pub fn Room.place_elephant(edit self, pose: Pose) {
  claim @pose == pose

  // The furniture stays as it is, and so does every line of the picture.
  claim @pieces == old @pieces and @picture() == old @picture()

  @pose = pose
}

pub fn Room.remove(edit self, id: Int) {
  claim @pose == old @pose
  claim match old @layer_of(id) {
    some(layer) => @pieces == (old @pieces).without(layer)
    none => identical(self, old self)
  }

  _ = @pieces.remove(@layer_of(id) else return)
}

// Moves a piece to this layer, where 0 is the back, or as near to it as there is.
pub fn Room.restack(edit self, id: Int, layer: Int) {
  claim is_permutation(@pieces, old @pieces)
  claim @pose == old @pose
  claim match old @layer_of(id) {
    some(from) => {
      to = layer.clamp(0, @pieces.size - 1)
      @pieces[to] == (old @pieces)[from] and @pieces.without(to) == (old @pieces).without(from)
    }
    none => identical(self, old self)
  }

  piece = @pieces.remove(@layer_of(id) else return)
  @pieces.insert(layer.clamp(0, @pieces.size), piece)
}

// A natural place for a new piece. Each one comes in well to the side of the one before it.
pub fn Room.free_spot(self, kind: Kind) -> Placement {
  half_height = kind.frame().height() / 2
  y = match kind.home {
    :floor | :surface => 5400 - half_height
    :underfoot => 5600
    :wall => max(1700, 500 + half_height)
    :ceiling => half_height
  }

  x = max(1300 + @pieces.size * 3 % 8 * 900, 200 + kind.frame().width() / 2)
  Placement { x: 0, y: 0 }.moved_to(Point { x, y })
}

spec fn with_hidden(room: Room, id: Int, is_hidden: Bool) -> Room {
  var changed = copy room
  changed.set_hidden(id, is_hidden)
  changed
}

spec fn with_removed(room: Room, id: Int) -> Room {
  var changed = copy room
  changed.remove(id)
  changed
}

// Hiding loses nothing.
pub proof fn showing_undoes_hiding(room: Room, id: Int) {
  require room.piece(id)?.is_hidden == false
  claim identical(with_hidden(with_hidden(room, id, true), id, false), room)
}

// A hidden piece leaves no line behind, and covers none of the others'.
pub proof fn hiding_looks_like_removing(room: Room, id: Int) {
  claim with_hidden(room, id, true).shown() == with_removed(room, id).shown()
  claim with_hidden(room, id, true).picture() == with_removed(room, id).picture()
}

proof fn shapes_add_up(pieces: [Piece]) {
  require every piece in pieces { piece.shapes() returns _ }
  claim pieces.flat_map(piece => piece.shapes()).size == shape_count(pieces)

  if pieces.size > 0 { shapes_add_up(pieces[..pieces.size - 1]) }
}

proof fn shapes_come_in_order(pieces: [Piece], layer: Int) {
  require 0 <= layer < pieces.size, every piece in pieces { piece.shapes() returns _ }

  spec picture = pieces.flat_map(piece => piece.shapes())
  claim picture[shape_count(pieces[..layer])..shape_count(pieces[..layer + 1])]
    == pieces[layer].shapes()

  shapes_add_up(pieces[..layer])
  flat_map_join(pieces[..layer + 1], pieces[layer + 1..], piece => piece.shapes())
}
