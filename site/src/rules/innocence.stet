// How innocent the furniture looks. A piece starts at 100, and loses points for each thing about it
// that would make a visitor look twice.
import ./elephant { Elephant }
import ./furniture { Home, Kind }
import ./geometry { room_height, room_width }
import ./layout { Layout }
import ./room { Piece, Room }

pub type Percent = Int where 0 <= it <= 100

const smallest_usual_size = 70
const largest_usual_size = 135
const most_alike = 3
pub const bare_corner_cost = 5

// The numbers say how far past the usual a piece is, in degrees or in points of its size.
pub type Doubt =
  | misplaced(Home)
  | cutting_through(Kind)
  | heaped
  | tilted(Size)
  | tiny(Size)
  | huge(Size)
  | buried
  | bare
  | repeated

pub fn Doubt.cost(self) -> Int {
  claim result > 0

  match self {
    :misplaced(_) | :cutting_through(_) => 40
    :tilted(degrees) => min(10 + degrees, 50)
    :tiny(points) | :huge(points) => min(5 + points, 35)
    :heaped | :buried | :bare => 25
    :repeated => 20
  }
}

// It completes a sentence that begins "It's".
fn Doubt.remark(self) -> Text {
  match self {
    :misplaced(:floor) => "floating above the floor"
    :misplaced(:surface) => "standing on thin air"
    :misplaced(:wall) => "sliding off the wall"
    :misplaced(:ceiling) => "hanging from nothing"
    :misplaced(:underfoot) => "climbing the wall"
    :cutting_through(kind) => "cutting through the {kind.label}"
    :heaped => "part of a heap"
    :tilted(_) => "at a funny angle"
    :tiny(_) => "oddly small"
    :huge(_) => "oddly large"
    :buried => "almost out of sight"
    :bare => "more elephant than furniture"
    :repeated => "one too many of its kind"
  }
}

pub data Verdict { piece: Piece, doubts: List<Doubt> }

pub fn Verdict.innocence(self) -> Percent {
  claim (result == 100) == @doubts.is_empty()

  max(100 - @doubts.sum(doubt => doubt.cost()), 0)
}

pub fn Verdict.summary(self) -> Text {
  if @doubts.is_empty() { return "It looks right at home." }
  "It's {@doubts.map(doubt => doubt.remark()).join(", and ")}."
}

// A huddle of furniture in an empty room shows where to look. A corner is a third of the room each
// way, and it's bare until the middle of some piece is in it.
pub fn bare_corners(verdicts: [Verdict]) -> Size {
  thirds = verdicts.map(verdict => {
    middle = verdict.piece.placement.middle()
    (min(middle.x * 3 / room_width, 2), min(middle.y * 3 / room_height, 2))
  })

  [(0, 0), (2, 0), (0, 2), (2, 2)].count(corner => not thirds.has(corner))
}

// The pieces' average, less a little for each bare corner. It's rounded down, so that one doubt
// keeps a room from 100. An empty room has no score.
pub fn overall(verdicts: [Verdict]) -> Percent? {
  claim (result is none) == verdicts.is_empty()
  claim if result == 100 {
    every verdict in verdicts { verdict.doubts.is_empty() }
  }

  if verdicts.is_empty() { return none }
  average = verdicts.sum(verdict => verdict.innocence()) / verdicts.size
  max(average - bare_corner_cost * bare_corners(verdicts), 0)
}

pub table impression(innocence: Percent) -> Str {
  95..=100 => "Nothing to see here."
  85..=94  => "Guests notice nothing."
  70..=84  => "An eyebrow is raised."
  50..=69  => "People are whispering."
  else     => "Everyone is staring."
}

// A verdict on each piece that's shown, from the back of the room to the front.
pub fn judge(room: Room) -> List<Verdict> {
  claim result.size == room.shown().size
  claim every layer, piece in room.shown() { result[layer].piece == piece }

  layout = Layout(room.shown())
  animal = elephant.in_pose(room.pose)
  List.filled_by(layout.pieces.size, layer => {
    piece = layout.pieces[layer]
    doubts = doubts_about_company(layout, layer)
      + doubts_about_turn_and_size(piece)
      + doubts_about_exposure(layout, layer, animal)
    Verdict { piece, doubts }
  })
}

// A hidden piece holds nothing up, covers no ledge and is cut through by nothing.
pub proof fn a_hidden_piece_has_no_say(room: Room, other: Room) {
  require room.pose == other.pose, room.shown() == other.shown()
  claim judge(room) == judge(other)
}

fn doubts_about_company(layout: Layout, layer: Size) -> List<Doubt> {
  kind = layout.pieces[layer].kind

  var doubts = List<Doubt>()
  if not layout.is_at_home(layer) { doubts.push(:misplaced(kind.home)) }
  if layout.piece_cut_by(layer) is some(cut) { doubts.push(:cutting_through(cut.kind)) }
  if layout.is_in_heap(layer) { doubts.push(:heaped) }
  if layout.pieces[..layer].count(other => other.kind == kind) >= most_alike {
    doubts.push(:repeated)
  }

  doubts
}

pub fn doubts_about_turn_and_size(piece: Piece) -> List<Doubt> {
  (turn, size) = (piece.placement.turn.abs(), piece.placement.size)

  var doubts = List<Doubt>()
  if turn > piece.kind.lean { doubts.push(:tilted(turn - piece.kind.lean)) }
  if size < smallest_usual_size { doubts.push(:tiny(smallest_usual_size - size)) }
  if size > largest_usual_size { doubts.push(:huge(size - largest_usual_size)) }
  doubts
}

// A piece's other lines are what distract from the elephant, so enough of them have to show.
fn doubts_about_exposure(layout: Layout, layer: Size, animal: Elephant) -> List<Doubt> {
  visible = layout.visible_ink(layer)
  if visible.size * 3 < layout.ink[layer].size { return [:buried] }

  on_outline = visible.count(point => animal.stretches.any(stretch => stretch.passes(point)))
  if on_outline * 2 > visible.size { return [:bare] }
  []
}
