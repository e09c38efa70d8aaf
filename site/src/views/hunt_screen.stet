// The screen that a friend's link opens.
import icons { Icon }
import router
import widgets/dialog
import ../rules/geometry { Point }
import ../rules/hunt { Answer, Hunt }
import ../rules/link
import ../rules/puzzle { Progress, Puzzle }
import ../rules/room { Room }
import ../state/display
import ../state/editing
import ../state/history
import ../state/workshop
import ./hunt_picture { HuntPicture }

pub view HuntScreen(code: Str) {
  live room = link.decode(code)
  live puzzle = if @room is some(room) { Puzzle.of(room) } else { none }

  if @puzzle is some(puzzle) {
    <Search puzzle={puzzle}/>
  } else if @room is some(room) {
    <UnfinishedRoom room={room}/>
  } else {
    <BrokenLink/>
  }
}

view UnfinishedRoom(room: Room) {
  live progress = Progress.of(room)

  <main class="flow narrow">
    <h1>"This room doesn't hold enough of an elephant yet"</h1>
    <p>
      "Its furniture traces {@progress.credited.size} of {@progress.total} stretches, and a hunt "
      "needs {@progress.still_to_trace} more."
    </p>
    <WaysOn room={room}/>
  </main>
}

view BrokenLink() {
  <main class="flow narrow">
    <h1>"There's no elephant in this link"</h1>
    <p>"It may have been cut short on its way to you. Ask your friend to send it again."</p>
    <p><WorkshopLink/></p>
  </main>
}

view WorkshopLink(is_primary: Bool = true) {
  <a class="button" class.primary={is_primary} href="#" on.click={display.return_to_workshop()}>
    "Hide one yourself"
  </a>
}

view WaysOn(room: Room) {
  <div class="row">
    <button on.click={take_apart(room)}>"Take this room apart"</button>
    <WorkshopLink/>
  </div>
}

data Guess { at: Point, answer: Answer }

view Search(puzzle: Puzzle) {
  var hunt = Hunt(puzzle)
  var last_guess: Guess? = none

  fn guess(at: Point) {
    @last_guess = Guess { at, answer: @hunt.guess(at) else return }
  }

  <div class="screen solo">
    <header class="masthead">
      <hgroup>
        <h1 tabindex="-1" autofocus>"There's an elephant in this room"</h1>
        <p>"It's made of nothing but the edges of the furniture. Nobody is mentioning it."</p>
      </hgroup>
      if not @hunt.is_over() { <WorkshopLink is_primary={false}/> }
    </header>
    <main class="easel">
      <HuntPicture
        room={puzzle.room}
        hunt={@hunt}
        last_miss={if @last_guess?.answer == Answer.found { none } else { @last_guess?.at }}
        on.guess={guess(value)}
      />
      <section class="card bar" aria-label="The hunt" tabindex="-1">
        <div class="words" role="status">
          <h2 id="question">{headline(@hunt)}</h2>
          <p id="feedback">{feedback(@hunt, @last_guess?.answer)}</p>
        </div>
        if @hunt.is_over() {
          <WaysOn room={puzzle.room}/>
        } else {
          <Checklist hunt={@hunt}/>
          <div class="row">
            <button
              data-tip="Fade the other lines a little"
              disabled={not @hunt.can_squint()}
              on.click={@hunt.squint()}
            >
              <Icon name={icons.glasses}/>
              "Squint"
            </button>
            <button class="ghost" on.click={@hunt.give_up()}>"Give up"</button>
          </div>
        }
      </section>
    </main>
  </div>
}

view Checklist(hunt: Hunt) {
  <ol class="checklist">
    for index, part in hunt.parts() key index {
      <li
        class="badge"
        class.success={index < hunt.found}
        aria-current={if index == hunt.found { "step" }}
      >
        if index < hunt.found { <Icon name={icons.check} aria-label="Found"/> }
        {part.label}
      </li>
    }
  </ol>
}

fn headline(hunt: Hunt) -> Text {
  if hunt.sought() is some(part) { return "Where is its {part.label}?" }
  if hunt.has_given_up { "It was here all along." } else { "You found the elephant!" }
}

fn feedback(hunt: Hunt, answer: Answer?) -> Text {
  part = hunt.sought() else return tally(hunt)
  match answer {
    none => "Click or tap it in the picture."
    some(:found) => "Yes, that's its {hunt.parts()[hunt.found - 1].label}."
    some(:warm) => "Warm! That's close. {misses(hunt)} so far."
    some(:wrong_part) => "That's elephant, but not its {part.label}. {misses(hunt)} so far."
    some(:cold) => "Cold. Try somewhere else. {misses(hunt)} so far."
  }
}

fn misses(hunt: Hunt) -> Text { hunt.misses.with_noun("miss", "misses") }

fn tally(hunt: Hunt) -> Text {
  squints = hunt.squints.with_noun("squint", "squints")
  "You spotted {hunt.found} of {hunt.parts().size} parts, with {misses(hunt)} and {squints}."
}

// Opens the room in the workshop, in place of the player's own.
action take_apart(room: Room) {
  skip if running

  would_lose_work = not workshop.room.pieces.is_empty() and workshop.room != room
  if would_lose_work {
    detail = history.undo_promise
    if not await dialog.confirm("Replace your room?", detail: detail, accept: "Replace it") {
      return
    }
  }

  editing.start_over(room)
  router.push("#")
}
