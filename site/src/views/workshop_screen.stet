// The screen on which the furniture is arranged along the elephant.
import icons { Icon }
import widgets/shortcuts
import widgets/tabs
import ../state/commands
import ../state/display
import ../state/saves
import ../state/selection
import ../state/workshop
import ./help { Help }
import ./inventory { Inventory }
import ./new_room { NewRoom }
import ./save_warning { SaveWarning }
import ./scores { InnocenceScore, TracedScore }
import ./shelf { Shelf }
import ./stage { Stage }
import ./toolbar { CommandButton, Toolbar }

pub view WorkshopScreen() {
  var listener = shortcuts.Listener()

  <div
    class="screen workshop"
    class.placing={selection.subject is some(:elephant(_))}
    on.keydown={
      if @listener.press(event, commands.usable) is some(command) { commands.run(command) }
    }
  >
    <Masthead/>
    <main class="easel">
      <Stage/>
      <Toolbar/>
    </main>
    <aside class="panel">
      <div class="count"><TracedScore/></div>
      <InnocenceScore class="innocence"/>
      <Drawers/>
      if saves.shows_warning { <SaveWarning class="save-warning"/> }
    </aside>
  </div>
}

type Drawer = shelf | inventory

view Drawers() {
  var open = Drawer.shelf

  <tabs.Tabs
    id="drawers"
    class="drawer-tabs"
    aria-label="Furniture lists"
    items={Drawer.all}
    selected={@open}
    on.select={@open = value}
  >
    view label(drawer) {
      match drawer {
        :shelf => "Furniture"
        :inventory => "In the room ({workshop.room.pieces.size})"
      }
    }
  </tabs.Tabs>
  <tabs.Panel id="drawers" class="drawer">
    match @open {
      :shelf => <Shelf/>
      :inventory => <Inventory/>
    }
  </tabs.Panel>
}

view Masthead() {
  var shows_help = false
  var shows_new_room = false

  <header class="masthead">
    <hgroup>
      <h1>"The Elephant in the Room"</h1>
      <p>"Trace it with the edges of the furniture, and see if a friend notices."</p>
    </hgroup>
    <div class="row">
      <button
        class="ghost move"
        aria-label="Move the elephant"
        data-tip="Move, turn, size or flip the elephant"
        data-tip-keys="M"
        on.click={commands.run(:elephant)}
      >
        <Icon name={icons.move}/>
        <span class="wide-only">"Move the elephant"</span>
      </button>
      <button
        class="ghost"
        aria-label="Suggest a piece"
        disabled={not commands.can_run(:hint)}
        on.click={commands.run(:hint)}
      >
        <Icon name={icons.lightbulb}/>
        <span class="wide-only">"Suggest a piece"</span>
      </button>
      <CommandButton
        command={:guide}
        icon={if display.is_guide_on { icons.eye } else { icons.eye_off }}
        aria-pressed={display.is_guide_on}
      />
      <CommandButton command={:undo} icon={icons.undo_2}/>
      <CommandButton command={:redo} icon={icons.redo_2}/>
      <button
        class="ghost icon"
        aria-label="How to play"
        data-tip="How to play"
        on.click={@shows_help = true}
      >
        <Icon name={icons.circle_question_mark}/>
      </button>
      <button on.click={@shows_new_room = true}>"New room"</button>
      <button
        class="primary"
        disabled={not workshop.progress.can_finish()}
        aria-describedby="to-go"
        on.click={display.finish()}
      >
        "Finish"
      </button>
    </div>
  </header>
  if @shows_new_room { <NewRoom on.close={@shows_new_room = false}/> }
  if @shows_help { <Help on.close={@shows_help = false}/> }
}
