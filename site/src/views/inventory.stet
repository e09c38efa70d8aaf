// The pieces that are in the room, from the front to the back, with what's suspicious about each.
import icons { Icon }
import extra/sortable { Sortable }
import ../rules/innocence { Verdict }
import ../rules/room { Piece }
import ../state/editing
import ../state/selection
import ../state/workshop
import ./picture { Thumbnail }

pub view Inventory() {
  live front_first = workshop.room.pieces.reversed()

  if @front_first.is_empty() {
    <p class="empty">"There's nothing in the room yet, except the obvious."</p>
  } else {
    <p class="hint">"Higher pieces stand in front. Drag to restack them."</p>
    <Sortable
      class="inventory"
      items={@front_first}
      id={piece => piece.id}
      name={piece => piece.kind.title()}
      label="Pieces, from the front to the back"
      on.move={editing.restack(value.id, @front_first.size - 1 - value.to.index)}
    >
      view row(piece) {
        <Entry piece={piece}/>
        <Eye piece={piece}/>
      }
    </Sortable>
  }
}

// A hidden piece's button isn't `disabled`, since its row couldn't then be dragged by it.
view Entry(piece: Piece) {
  live verdict = workshop.verdict_on(piece.id)

  <button
    class="plain entry"
    aria-pressed={selection.subject is some(:piece(selected)) and selected.id == piece.id}
    aria-disabled={piece.is_hidden}
    on.click={selection.select_piece(piece.id)}
  >
    <span class="swatch"><Thumbnail kind={piece.kind}/></span>
    <span class="words">
      <span>{piece.kind.title()}</span>
      if @verdict is some(verdict) {
        <Remarks verdict={verdict}/>
      } else {
        <small class="remarks">"Hidden"</small>
      }
    </span>
    if @verdict is some(verdict) { <span class="number">"{verdict.innocence()}%"</span> }
  </button>
}

// A press here never lifts the row, so a click that slips a few pixels still counts.
view Eye(piece: Piece) {
  live verb = if piece.is_hidden { "Show" } else { "Hide" }

  <button
    class="ghost icon eye"
    aria-label="{@verb} {piece.kind.label}"
    data-tip={@verb}
    on.pointerdown={event.stop_propagation()}
    on.click={editing.set_hidden(piece.id, not piece.is_hidden)}
  >
    <Icon name={if piece.is_hidden { icons.eye_off } else { icons.eye }}/>
  </button>
}

pub view Remarks(verdict: Verdict) {
  <small class="remarks" class.warning={not verdict.doubts.is_empty()}>{verdict.summary()}</small>
}
