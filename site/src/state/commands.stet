// What the buttons and the keys do in the workshop. One table feeds both, and the help sheet too.
import widgets/shortcuts
import ../rules/room { most_pieces }
import ./editing
import ./workshop

pub table Command | label: Str              | keys: Str     | needs_piece: Bool {
  next_piece      | "Select the next piece" | "n"           | false
  hint            | "Suggest a piece"       | "h"           | false
  guide           | "Show the guide"        | "g"           | false
  snap            | "Snap"                  | "s"           | true
  left            | "Nudge left"            | "left"        | true
  right           | "Nudge right"           | "right"       | true
  up              | "Nudge up"              | "up"          | true
  down            | "Nudge down"            | "down"        | true
  far_left        | "Move left"             | "shift+left"  | true
  far_right       | "Move right"            | "shift+right" | true
  far_up          | "Move up"               | "shift+up"    | true
  far_down        | "Move down"             | "shift+down"  | true
  turn_left       | "Turn left"             | "q"           | true
  turn_right      | "Turn right"            | "e"           | true
  tilt_left       | "Turn left by 1°"       | "shift+q"     | true
  tilt_right      | "Turn right by 1°"      | "shift+e"     | true
  smaller         | "Smaller"               | "-"           | true
  larger          | "Larger"                | "="           | true
  shrink          | "Smaller by 1%"         | ","           | true
  grow            | "Larger by 1%"          | "."           | true
  flip            | "Flip"                  | "f"           | true
  to_back         | "Send to the back"      | "["           | true
  to_front        | "Bring to the front"    | "]"           | true
  duplicate       | "Duplicate"             | "d"           | true
  remove          | "Remove"                | "backspace"   | true
  let_go          | "Let go"                | "escape"      | true
  undo            | "Undo"                  | "mod+z"       | false
  redo            | "Redo"                  | "mod+shift+z" | false
}

pub const listed = Command.all.map(command => shortcut(command, command.keys))

// Other keys that people will try, which the help sheet leaves out.
const unlisted = [shortcut(:remove, "delete"), shortcut(:larger, "plus"), shortcut(:redo, "mod+y")]

// A key that does nothing just now is left to the browser, so the arrows still scroll the page.
pub live usable = (listed + unlisted).filter(entry => can_run(entry.id))

fn shortcut(command: Command, keys: Str) -> shortcuts.Command<Command> {
  shortcuts.Command { id: command, label: command.label, keys }
}

const nudge = 20
const stride = 200
const turn_step = 5
const size_step = 5

pub fn can_run(command: Command) -> Bool {
  match command {
    :hint => workshop.progress.credited.size < workshop.progress.total
    :undo => workshop.history.can_undo()
    :redo => workshop.history.can_redo()
    else => not command.needs_piece or workshop.selected is not none
  }
}

pub fn run(command: Command) {
  match command {
    :next_piece => workshop.select_next()
    :hint => editing.add_hint()
    :guide => workshop.toggle_guide()
    :snap => editing.snap()
    :left => editing.adjust(it => it.moved_by(-nudge, 0))
    :right => editing.adjust(it => it.moved_by(nudge, 0))
    :up => editing.adjust(it => it.moved_by(0, -nudge))
    :down => editing.adjust(it => it.moved_by(0, nudge))
    :far_left => editing.adjust(it => it.moved_by(-stride, 0))
    :far_right => editing.adjust(it => it.moved_by(stride, 0))
    :far_up => editing.adjust(it => it.moved_by(0, -stride))
    :far_down => editing.adjust(it => it.moved_by(0, stride))
    :turn_left => editing.adjust(it => it.turned_by(-turn_step))
    :turn_right => editing.adjust(it => it.turned_by(turn_step))
    :tilt_left => editing.adjust(it => it.turned_by(-1))
    :tilt_right => editing.adjust(it => it.turned_by(1))
    :smaller => editing.adjust(it => it.sized(it.size - size_step))
    :larger => editing.adjust(it => it.sized(it.size + size_step))
    :shrink => editing.adjust(it => it.sized(it.size - 1))
    :grow => editing.adjust(it => it.sized(it.size + 1))
    :flip => editing.adjust(it => it.flipped())
    :to_back => editing.restack(workshop.selected?.id else return, 0)
    :to_front => editing.restack(workshop.selected?.id else return, most_pieces)
    :duplicate => editing.duplicate()
    :remove => editing.remove()
    :let_go => workshop.let_go()
    :undo => workshop.undo_step()
    :redo => workshop.redo_step()
  }
}
