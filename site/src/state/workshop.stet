// The room that the player is arranging, and its scores. They follow a drag before it's saved.
import ../rules/elephant { in_pose }
import ../rules/innocence { Verdict, judge, overall }
import ../rules/puzzle { Progress }
import ./drag
import ./saves

pub live room = drag.draft else saves.room

// The guide follows this and not the room, so that it's left alone while furniture is dragged.
pub live pose = @room.pose
pub live elephant = in_pose(@pose)
pub live progress = Progress.of(@room)
pub live verdicts = judge(@room)
pub live innocence = overall(@verdicts)

// A hidden piece has none.
pub fn verdict_on(id: Int) -> Verdict? { @verdicts.first_where(verdict => verdict.piece.id == id) }
