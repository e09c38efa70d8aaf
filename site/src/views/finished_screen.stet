// The picture without its guide, and the ways to put it in front of a friend.
import browser { window }
import icons { Icon }
import router
import widgets/toasts
import ../rules/elephant
import ../rules/geometry { room_height, room_width }
import ../rules/innocence
import ../rules/link
import ../rules/printout
import ../rules/puzzle { Puzzle }
import ../state/display
import ./picture { Backdrop, Furniture }

pub view FinishedScreen(puzzle: Puzzle) {
  <div class="screen">
    <header class="masthead">
      <hgroup>
        <h1 tabindex="-1" autofocus>"Elephant? What elephant?"</h1>
        <p>"The guide is gone. Every line that's left belongs to the furniture."</p>
      </hgroup>
      <button on.click={display.return_to_workshop()}>
        <Icon name={icons.arrow_left}/>"Keep arranging"
      </button>
    </header>
    <main class="easel">
      <div class="frame">
        <svg
          class="room"
          viewBox="0 0 {room_width} {room_height}"
          role="img"
          aria-label="The finished picture"
        >
          <Backdrop/>
          <Furniture pieces={puzzle.room.shown()}/>
        </svg>
      </div>
    </main>
    <aside class="panel">
      <Results puzzle={puzzle}/>
      <Challenge puzzle={puzzle}/>
    </aside>
  </div>
}

view Results(puzzle: Puzzle) {
  live total = elephant.in_pose(puzzle.room.pose).stretches.size
  live percent =
    innocence.overall(innocence.judge(puzzle.room)) else panic("a finished room is empty")

  <dl class="stats results">
    <div><dt>"Traced"</dt><dd>"{elephant.score(puzzle.room)} of {@total}"</dd></div>
    <div><dt>"Innocence"</dt><dd>"{@percent}%"</dd></div>
    <div><dt>"Pieces"</dt><dd>{puzzle.room.shown().size}</dd></div>
  </dl>
}

view Challenge(puzzle: Puzzle) {
  var page_address = window.origin + router.url.cut('#').0
  live code = link.encode(puzzle.room)
  live address = "{@page_address}#hunt={@code}"

  <section class="card stack">
    <h2>"Challenge a friend"</h2>
    <p class="muted">"{about_link(puzzle)} It opens on the hunt, with no guide."</p>
    <input id="link" aria-label="Link" readonly value={@address}/>
    <button class="primary" on.click={copy_link(@address)}>
      <Icon name={icons.link}/>"Copy the link"
    </button>
    <a class="button" href="#hunt={@code}"><Icon name={icons.search}/>"Hunt on this screen"</a>
    <button on.click={download(puzzle)}><Icon name={icons.download}/>"Download it to print"</button>
  </section>
}

fn about_link(puzzle: Puzzle) -> Text {
  hidden = puzzle.room.pieces.count(piece => piece.is_hidden)
  if hidden == 0 { return "The whole room is in this link." }
  "This link leaves out {hidden.with_noun("hidden piece", "hidden pieces")}."
}

action copy_link(address: Text) {
  skip if running

  if await Clipboard.write(address) {
    toasts.show("Copied. Now act natural.", kind: :success)
  } else {
    toasts.show(
      "This browser wouldn't copy it. Select the link and copy it yourself.",
      kind: :error,
    )
    Window.focus("link")
  }
}

fn download(puzzle: Puzzle) {
  Files.download(
    Files.from_bytes("find-the-elephant.svg", "image/svg+xml", printout.svg_file(puzzle))
  )
}
