// Where a drawing stands in the room, and how it's turned and sized.
import json { Json }
import ./geometry { Point, room_height, room_width, rounded }

pub const smallest_size = 50
pub const largest_size = 200

// The middle of a piece is always in the room, so a piece can't be pushed out of reach.
pub type Across = Int where 0 <= it <= room_width
pub type Down = Int where 0 <= it <= room_height

// Degrees clockwise from upright.
pub type Turn = Int where -180 < it <= 180

// A percentage of the usual size.
pub type Scale = Int where smallest_size <= it <= largest_size

pub data Placement {
  x: Across,
  y: Down,
  turn: Turn = 0,
  size: Scale = 100,
  is_flipped: Bool = false,
}

pub Placement is Json

pub fn Placement.middle(self) -> Point { Point { x: @x, y: @y } }

pub fn Placement.moved_to(self, point: Point) -> Placement {
  Placement { ..self, x: point.x.clamp(0, room_width), y: point.y.clamp(0, room_height) }
}

pub fn Placement.moved_by(self, x: Int, y: Int) -> Placement {
  @moved_to(@middle().plus(Point { x, y }))
}

pub fn Placement.turned_by(self, degrees: Int) -> Placement {
  claim (result.turn - @turn - degrees) % 360 == 0

  Placement { ..self, turn: 180 - (180 - @turn - degrees).floor_mod(360) }
}

pub fn Placement.sized(self, percent: Int) -> Placement {
  Placement { ..self, size: percent.clamp(smallest_size, largest_size) }
}

// The mirror image of the piece as it now looks, so one that leaned left leans right.
pub fn Placement.flipped(self) -> Placement {
  Placement { ..self, turn: 0, is_flipped: not @is_flipped }.turned_by(-@turn)
}

// Takes points of a drawing whose middle is the origin, and gives their places in the room.
pub fn Placement.apply(self, points: [Point]) -> List<Point> {
  scale = F64(@size) / 100.0
  cosine = F64(@turn).to_radians().cos() * scale
  sine = F64(@turn).to_radians().sin() * scale
  points.map(point => {
    (x, y) = (F64(if @is_flipped { -point.x } else { point.x }), F64(point.y))
    Point { x: @x + rounded(x * cosine - y * sine), y: @y + rounded(x * sine + y * cosine) }
  })
}
