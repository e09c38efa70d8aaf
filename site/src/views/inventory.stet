// The pieces that are in the room, from the front to the back, with what's suspicious about each.
import extra/sortable { Sortable }
import ../rules/innocence { Verdict }
import ../state/editing
import ../state/workshop
import ./picture { Thumbnail }

pub view Inventory() {
  live front_first = workshop.verdicts.reversed()

  if @front_first.is_empty() {
    <p class="empty">"There's nothing in the room yet, except the obvious."</p>
  } else {
    <p class="hint">"Higher pieces stand in front. Drag to restack them."</p>
    <Sortable
      class="inventory"
      items={@front_first}
      id={verdict => verdict.piece.id}
      name={verdict => verdict.piece.kind.title()}
      label="Pieces, from the front to the back"
      on.move={editing.restack(value.id, @front_first.size - 1 - value.to.index)}
    >
      view row(verdict) { <Entry verdict={verdict}/> }
    </Sortable>
  }
}

view Entry(verdict: Verdict) {
  <button
    class="plain entry"
    aria-pressed={workshop.selected?.id == verdict.piece.id}
    on.click={workshop.select(verdict.piece.id)}
  >
    <span class="swatch"><Thumbnail kind={verdict.piece.kind}/></span>
    <span class="words">
      <span>{verdict.piece.kind.title()}</span>
      <Remarks verdict={verdict}/>
    </span>
    <span class="number">"{verdict.innocence()}%"</span>
  </button>
}

pub view Remarks(verdict: Verdict) {
  <small class="remarks" class.warning={not verdict.doubts.is_empty()}>{verdict.summary()}</small>
}
