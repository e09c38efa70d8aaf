// The screen on which an elephant is hidden.
import icons { Icon }
import ../state/workshop
import ./scores { TracedScore }
import ./shelf { Shelf }
import ./stage { Stage }

pub view WorkshopScreen() {
  <div class="screen">
    <header class="masthead">
      <hgroup>
        <h1>"The Elephant in the Room"</h1>
        <p>"Trace it with the edges of the furniture, and see if a friend notices."</p>
      </hgroup>
      <div class="row">
        <button
          class="ghost icon"
          aria-label="Undo"
          disabled={not workshop.history.can_undo()}
          on.click={workshop.undo_step()}
        >
          <Icon name={icons.undo_2}/>
        </button>
        <button
          class="ghost icon"
          aria-label="Redo"
          disabled={not workshop.history.can_redo()}
          on.click={workshop.redo_step()}
        >
          <Icon name={icons.redo_2}/>
        </button>
      </div>
    </header>
    <main class="easel"><Stage/></main>
    <aside class="panel">
      <TracedScore/>
      <div class="drawer"><Shelf/></div>
    </aside>
  </div>
}
