// Which elephant is in a room. There are several, so that a friend who has played can't be sure
// where to look.
import json { Json }

// A link names a stance by its position here, so add new ones at the end.
pub table Stance | label: Str {
  strolling      | "Strolling"
  trumpeting     | "Trumpeting"
  sitting        | "Sitting"
  tumbling       | "Tumbling"
}

pub data Pose { stance: Stance = :strolling, is_mirrored: Bool = false }
pub Pose is Json
