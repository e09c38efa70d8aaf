import icons { Icon }
import widgets/dialog
import widgets/shortcuts
import ../rules/example
import ../rules/link
import ../state/commands

pub view Help(on.close) {
  <dialog.Dialog class="help" aria-label="How to play" on.close={on.close()}>
    <h2 tabindex="-1" autofocus>"How to play"</h2>
    <ol>
      <li>
        <strong>"Trace the elephant. "</strong>
        "A numbered stretch turns green when edges of the furniture run along it, close by and in "
        "the same direction. Dots and corners don't count, nor does an edge that's hidden behind "
        "something, and no stretch counts twice. Get an edge close, and Snap will do the fine work."
      </li>
      <li>
        <strong>"Choose where it hides. "</strong>
        "Press " <Icon name={icons.move}/> " Move the elephant, and you can drag, turn, size and "
        "flip it like a piece, so that it hides small in a corner, or upside down. All of it has "
        "to stay inside the picture. The furniture stays put, and Snap eases the elephant onto it. "
        "Press Done to go back to the furniture."
      </li>
      <li>
        <strong>"Try it without a piece. "</strong>
        "Under In the room, press the " <Icon name={icons.eye}/> " eye beside a piece to hide it, "
        "and again to show it. V hides the selected piece. A hidden piece keeps its place, but "
        "it's left out of the picture, the scores and the link."
      </li>
      <li>
        <strong>"Keep it innocent. "</strong>
        "Furniture draws attention if it floats, leans, cuts through its neighbor, is an odd "
        "size, is buried or heaped up, or comes in "
        "crowds. So does a piece that shows few lines but the elephant's. Furnish the corners too, "
        "so that nobody knows where to look."
      </li>
      <li>
        <strong>"Say nothing. "</strong>
        "With nine tenths traced you can finish. The guide disappears, and you get a link that "
        "challenges a friend to find the animal."
      </li>
    </ol>
    <p>"To see how it turns out, " <ExampleLink/> "."</p>
    <h3>"Keys"</h3>
    <shortcuts.Sheet commands={commands.listed}/>
    <footer><button on.click={on.close()}>"Close"</button></footer>
  </dialog.Dialog>
}

pub view ExampleLink() {
  <a href="#hunt={link.encode(example.parlor)}">"hunt in a finished room"</a>
}
