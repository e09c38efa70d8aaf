// The furniture that there is to choose from.
import ../rules/furniture { Kind }
import ../state/workshop
import ./picture { Thumbnail }

pub view Shelf() {
  <div class="shelf">
    for kind in Kind.all {
      <button
        class="plain"
        aria-label="Add {kind.label}"
        on.click={workshop.add(kind, workshop.room.free_spot(kind))}
      >
        <Thumbnail kind={kind}/>
        <span>{kind.title()}</span>
      </button>
    }
  </div>
}
