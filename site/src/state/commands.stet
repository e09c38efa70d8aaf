// What the buttons and the keys do in the workshop. One table feeds both, and the help sheet too.
import widgets/shortcuts
import ../rules/room { Piece, most_pieces }
import ./display
import ./drag
import ./editing
import ./history
import ./selection
import ./workshop

// What has to be selected for a command to run. A `selection` is either a piece or the elephant.
pub type Need = nothing | selection | piece

pub table Command | label: Str              | keys: Str     | needs: Need {
  next_piece      | "Select the next piece" | "n"           | :nothing
  elephant        | "Move the elephant"     | "m"           | :nothing
  hint            | "Suggest a piece"       | "h"           | :nothing
  guide           | "Show the guide"        | "g"           | :nothing
  snap            | "Snap"                  | "s"           | :selection
  left            | "Nudge left"            | "left"        | :selection
  right           | "Nudge right"           | "right"       | :selection
  up              | "Nudge up"              | "up"          | :selection
  down            | "Nudge down"            | "down"        | :selection
  far_left        | "Move left"             | "shift+left"  | :selection
  far_right       | "Move right"            | "shift+right" | :selection
  far_up          | "Move up"               | "shift+up"    | :selection
  far_down        | "Move down"             | "shift+down"  | :selection
  turn_left       | "Turn left"             | "q"           | :selection
  turn_right      | "Turn right"            | "e"           | :selection
  tilt_left       | "Turn left by 1°"       | "shift+q"     | :selection
  tilt_right      | "Turn right by 1°"      | "shift+e"     | :selection
  smaller         | "Smaller"               | "-"           | :selection
  larger          | "Larger"                | "="           | :selection
  shrink          | "Smaller by 1%"         | ","           | :selection
  grow            | "Larger by 1%"          | "."           | :selection
  flip            | "Flip"                  | "f"           | :selection
  to_back         | "Send to the back"      | "["           | :piece
  to_front        | "Bring to the front"    | "]"           | :piece
  duplicate       | "Duplicate"             | "d"           | :piece
  hide            | "Hide"                  | "v"           | :piece
  remove          | "Remove"                | "backspace"   | :piece
  escape          | "Let go"                | "escape"      | :selection
  undo            | "Undo"                  | "mod+z"       | :nothing
  redo            | "Redo"                  | "mod+shift+z" | :nothing
}

pub const listed = Command.all.map(command => shortcut(command, command.keys))

// Other keys that people will try, which the help sheet leaves out.
const unlisted = [shortcut(:remove, "delete"), shortcut(:larger, "plus"), shortcut(:redo, "mod+y")]

// A key that does nothing just now is left to the browser, so the arrows still scroll the page.
pub live usable = (listed + unlisted).filter(entry => can_run(entry.id))

fn shortcut(command: Command, keys: Str) -> shortcuts.Command<Command> {
  shortcuts.Command { id: command, label: command.label, keys }
}

const nudge = 20
const stride = 200
const turn_step = 5
const size_step = 5

pub fn can_run(command: Command) -> Bool {
  match command {
    :hint => workshop.progress.credited.size < workshop.progress.total
    :undo => history.can_undo
    :redo => history.can_redo
    else => has(command.needs)
  }
}

fn has(need: Need) -> Bool {
  match need {
    :nothing => true
    :selection => selection.subject is not none
    :piece => selection.subject is some(:piece(_))
  }
}

pub fn run(command: Command) {
  match command {
    :next_piece => selection.select_next_piece()
    :elephant => selection.select_elephant()
    :hint => editing.add_hint()
    :guide => display.toggle_guide()
    :snap => editing.snap()
    :left => editing.adjust(it => it.moved_by(-nudge, 0))
    :right => editing.adjust(it => it.moved_by(nudge, 0))
    :up => editing.adjust(it => it.moved_by(0, -nudge))
    :down => editing.adjust(it => it.moved_by(0, nudge))
    :far_left => editing.adjust(it => it.moved_by(-stride, 0))
    :far_right => editing.adjust(it => it.moved_by(stride, 0))
    :far_up => editing.adjust(it => it.moved_by(0, -stride))
    :far_down => editing.adjust(it => it.moved_by(0, stride))
    :turn_left => editing.adjust(it => it.turned_by(-turn_step))
    :turn_right => editing.adjust(it => it.turned_by(turn_step))
    :tilt_left => editing.adjust(it => it.turned_by(-1))
    :tilt_right => editing.adjust(it => it.turned_by(1))
    :smaller => editing.adjust(it => it.sized(it.size - size_step))
    :larger => editing.adjust(it => it.sized(it.size + size_step))
    :shrink => editing.adjust(it => it.sized(it.size - 1))
    :grow => editing.adjust(it => it.sized(it.size + 1))
    :flip => editing.adjust(it => it.flipped())
    :to_back => on_selected_piece(piece => editing.restack(piece.id, 0))
    :to_front => on_selected_piece(piece => editing.restack(piece.id, most_pieces))
    :duplicate => on_selected_piece(piece => editing.duplicate(piece))
    :hide => on_selected_piece(piece => editing.set_hidden(piece.id, true))
    :remove => on_selected_piece(piece => editing.remove(piece.id))
    :escape => if drag.draft is none { selection.clear() } else { drag.call_off() }
    :undo => history.undo_step()
    :redo => history.redo_step()
  }
}

fn on_selected_piece(act: fn(Piece)) {
  if selection.subject is some(:piece(piece)) { act(piece) }
}
