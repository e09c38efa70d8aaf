// The buttons under the room, which act on the selected piece.
import icons { Icon }
import ../state/commands { Command }
import ../state/workshop
import ./help { ExampleLink }
import ./inventory { Remarks }
import ./picture { Thumbnail }

pub view Toolbar() {
  <section class="toolbar card" aria-label="Selected piece" tabindex="-1">
    if workshop.selected is some(piece) {
      <div class="subject">
        <div class="swatch"><Thumbnail kind={piece.kind}/></div>
        <div>
          <div class="name">
            <h2>{piece.kind.title()}</h2>
            <small id="stance">
              "{piece.placement.size}% size, turned {piece.placement.turn}°"
            </small>
          </div>
          if workshop.verdicts.first_where(it => it.piece.id == piece.id) is some(verdict) {
            <Remarks verdict={verdict}/>
          }
        </div>
      </div>
      <div class="tools">
        <button
          data-tip="Ease it onto the nearest outline"
          data-tip-keys="S"
          on.click={commands.run(:snap)}
        >
          <Icon name={icons.magnet}/>
          "Snap"
        </button>
        <CommandButton command={:turn_left} icon={icons.rotate_ccw}/>
        <CommandButton command={:turn_right} icon={icons.rotate_cw}/>
        <CommandButton command={:smaller} icon={icons.minimize_2}/>
        <CommandButton command={:larger} icon={icons.maximize_2}/>
        <CommandButton command={:flip} icon={icons.arrow_left_right}/>
        <CommandButton command={:to_back} icon={icons.send_to_back}/>
        <CommandButton command={:to_front} icon={icons.bring_to_front}/>
        <CommandButton command={:duplicate} icon={icons.copy_icon}/>
        <CommandButton command={:remove} icon={icons.trash_2}/>
      </div>
    } else if workshop.room.pieces.is_empty() {
      <p>
        "Choose a piece of furniture, and lay one of its edges along the faint elephant."
        <br/>
        "To see what you're aiming for, " <ExampleLink/> "."
      </p>
    } else {
      <p>
        "Drag a piece to move it, or select one to turn it, size it or send it behind the rest."
      </p>
    }
  </section>
}

pub view CommandButton(command: Command, icon: icons.Drawing, ...button) {
  <button
    class="ghost icon"
    aria-label={command.label}
    data-tip={command.label}
    data-tip-keys={if command.needs_piece { command.keys.upper_ascii() }}
    disabled={not commands.can_run(command)}
    on.click={commands.run(command)}
    ...
  >
    <Icon name={icon}/>
  </button>
}
