// Which elephant is in a room, and how it's placed there, so that a friend who has played can't be
// sure where to look.
import json { Json }
import ./elephant
import ./geometry { Bounds, Point, room_bounds, room_height, room_width }
import ./placement { Across, Down, Placement, Turn }

// A link names a stance by its position here, so add new ones at the end.
pub table Stance | label: Str {
  strolling      | "Strolling"
  trumpeting     | "Trumpeting"
  sitting        | "Sitting"
  tumbling       | "Tumbling"
}

// The point of a drawing that says where its elephant is. It turns, grows and flips about this.
pub const pivot = Point { x: 4800, y: 3200 }

// The outline keeps this far inside every side, so that no part can be pushed out of sight.
const margin = 200

const smallest_size = 60
const largest_size = 140
pub type Stature = Int where smallest_size <= it <= largest_size

// There's no such thing as a pose that crosses the margin, so a save that has one can't be read.
pub data Pose {
  stance: Stance = :strolling,
  is_mirrored: Bool = false,
  x: Across = pivot.x,
  y: Down = pivot.y,
  turn: Turn = 0,
  size: Stature = 100,
} where is_inside(stance, Placement { x, y, turn, size, is_flipped: is_mirrored })

pub Pose is Json

fn is_inside(stance: Stance, placement: Placement) -> Bool {
  placement.apply(elephant.outline_of(stance)).all(point => room_bounds.has(point, margin: -margin))
}

// The margin again, in plain numbers.
pub spec fn keeps_margin(points: [Point]) -> Bool {
  every point in points { 200 <= point.x <= 9400 and 200 <= point.y <= 6200 }
}

spec fn fits(stance: Stance, placement: Placement) -> Bool {
  every offset in (Placement { ..placement, x: 0, y: 0 }).apply(elephant.outline_of(stance)) {
    200 <= placement.x + offset.x <= 9400 and 200 <= placement.y + offset.y <= 6200
  }
}

// It's none if the elephant would be too small or too large, or would cross the margin.
pub fn Pose.of(stance: Stance, placement: Placement) -> Pose? {
  claim (result is not none)
    == (60 <= placement.size <= 140 and keeps_margin(placement.apply(elephant.outline_of(stance))))
  claim if result is some(pose) { pose.stance == stance and pose.placement() == placement }

  size = try Stature.of(placement.size)
  if not is_inside(stance, placement) { return none }
  Pose {
    stance,
    is_mirrored: placement.is_flipped,
    x: placement.x,
    y: placement.y,
    turn: placement.turn,
    size,
  }
}

pub fn Pose.placement(self) -> Placement {
  Placement { x: @x, y: @y, turn: @turn, size: @size, is_flipped: @is_mirrored }
}

// The same elephant as near to that placement as it's allowed, or none if no shift would bring it
// in.
pub fn Pose.placed(self, wanted: Placement) -> Pose? {
  spec size = wanted.size.clamp(60, 140)
  claim if result is some(pose) {
    pose.stance == @stance
      and pose.placement() == Placement { ..wanted, x: pose.x, y: pose.y, size }
  }

  // It's refused only if it fits nowhere, and no place where it fits is nearer, across or down.
  claim every x: Across {
    every y: Down {
      if fits(@stance, Placement { ..wanted, x, y, size }) {
        result is some(pose)
          and (pose.x - wanted.x).abs() <= (x - wanted.x).abs()
          and (pose.y - wanted.y).abs() <= (y - wanted.y).abs()
      }
    }
  }

  sized = Placement { ..wanted, size: wanted.size.clamp(smallest_size, largest_size) }
  span = Bounds.around(Placement { ..sized, x: 0, y: 0 }.apply(elephant.outline_of(@stance)))
  (least_x, most_x) = (margin - span.left, room_width - margin - span.right)
  (least_y, most_y) = (margin - span.top, room_height - margin - span.bottom)
  if least_x > most_x or least_y > most_y { return none }
  place = Point { x: wanted.x.clamp(least_x, most_x), y: wanted.y.clamp(least_y, most_y) }
  Pose.of(@stance, sized.moved_to(place))
}
