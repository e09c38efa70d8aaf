// The buttons under the room, which act on the selected piece or the elephant.
import icons { Icon }
import ../rules/placement { Placement }
import ../state/commands { Command }
import ../state/selection
import ../state/workshop
import ./help { ExampleLink }
import ./inventory { Remarks }
import ./picture { Thumbnail }

pub view Toolbar() {
  live label = match selection.subject {
    some(:elephant(_)) => "Selected elephant"
    else => "Selected piece"
  }

  <section class="toolbar card" aria-label={@label} tabindex="-1">
    if selection.subject is some(:piece(piece)) {
      <div class="subject">
        <div class="swatch"><Thumbnail kind={piece.kind}/></div>
        <div>
          <Name title={piece.kind.title()} placement={piece.placement}/>
          if workshop.verdict_on(piece.id) is some(verdict) {
            <Remarks verdict={verdict}/>
          }
        </div>
      </div>
      <div class="tools">
        <PlacingTools snap_tip="Ease it onto the nearest outline"/>
        <CommandButton command={:to_back} icon={icons.send_to_back}/>
        <CommandButton command={:to_front} icon={icons.bring_to_front}/>
        <CommandButton command={:duplicate} icon={icons.copy_icon}/>
        <CommandButton command={:remove} icon={icons.trash_2}/>
      </div>
    } else if selection.subject is some(:elephant(pose)) {
      <div class="subject">
        <div>
          <Name title="Elephant" placement={pose.placement()}/>
          <small>"Drag anywhere in the picture to move it."</small>
        </div>
      </div>
      <div class="tools">
        <PlacingTools snap_tip="Ease it onto the furniture"/>
        <button class="done" on.click={selection.clear()}>"Done"</button>
      </div>
    } else if workshop.room.shown().is_empty() {
      <p>
        "Choose a piece of furniture, and lay one of its edges along the faint elephant."
        <br/>
        "To see what you're aiming for, " <ExampleLink/> "."
      </p>
    } else {
      <p>
        "Drag a piece to move it, or select one to turn it, size it or send it behind the rest."
      </p>
    }
  </section>
}

view Name(title: Str, placement: Placement) {
  <div class="name">
    <h2>{title}</h2>
    <small id="size-and-turn">"{placement.size}% size, turned {placement.turn}°"</small>
  </div>
}

view PlacingTools(snap_tip: Str) {
  <button data-tip={snap_tip} data-tip-keys="S" on.click={commands.run(:snap)}>
    <Icon name={icons.magnet}/>
    "Snap"
  </button>
  <CommandButton command={:turn_left} icon={icons.rotate_ccw}/>
  <CommandButton command={:turn_right} icon={icons.rotate_cw}/>
  <CommandButton command={:smaller} icon={icons.minimize_2}/>
  <CommandButton command={:larger} icon={icons.maximize_2}/>
  <CommandButton command={:flip} icon={icons.arrow_left_right}/>
}

pub view CommandButton(command: Command, icon: icons.Drawing, ...button) {
  <button
    class="ghost icon"
    aria-label={command.label}
    data-tip={command.label}
    data-tip-keys={if command.needs != :nothing { command.keys.upper_ascii() }}
    disabled={not commands.can_run(command)}
    on.click={commands.run(command)}
    ...
  >
    <Icon name={icon}/>
  </button>
}
