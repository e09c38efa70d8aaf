// Tells the player why their room isn't there.
import ../state/saves

pub view SaveWarning(...div) {
  <div class="alert warning" role="alert" ...>
    <p>"Your saved room couldn't be read."</p>
    <button class="small" on.click={saves.dismiss_warning()}>"Dismiss"</button>
  </div>
}
