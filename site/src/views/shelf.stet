// The furniture that there is to choose from. A piece is clicked, or dragged into the room.
import page
import extra/sortable/dragging
import ../rules/furniture { Kind }
import ../rules/geometry { Point, room_bounds, room_width, rounded }
import ../rules/placement { Placement }
import ../state/drag
import ../state/editing
import ../state/workshop
import ./picture { Thumbnail }

pub view Shelf() {
  // A drag that ends back on its own button is followed by a click, which mustn't add the piece.
  var was_dragged = false

  live grab = dragging.drag<Kind>(
    on.lift: lift(value),
    on.follow: drag.show_carried(placement_under(@grab.pointer)),
    on.drop: put_down(),
    on.cancel: drag.forget(),
  )

  task call_off {
    run while @grab.is_lifted

    // This runs too if the shelf goes, when no drop will ever be heard.
    on_exit(() => drag.forget())
    await Window.wait_for_key("Escape")
    @grab.stop()
  }

  fn lift(kind: Kind) {
    drag.carry(kind)
    @was_dragged = true
  }

  fn put_down() {
    kind = drag.carried else return
    drag.forget()
    editing.add(kind, placement_under(@grab.pointer) else return)
  }

  <div class="shelf" on.touchmove={if @grab.is_lifted { event.prevent_default() }}>
    for kind in Kind.all {
      <button
        class="plain"
        aria-label="Add {kind.label}"
        on.pointerdown={
          @was_dragged = false
          @grab.begin(kind, event.handle)
        }
        on.click={
          is_by_key = event.click_count == 0
          if is_by_key or not @was_dragged { editing.add(kind, workshop.room.free_spot(kind)) }
        }
      >
        <Thumbnail kind={kind}/>
        <span>{kind.title()}</span>
      </button>
    }
  </div>
  if drag.carried is some(kind) and drag.draft is none {
    <div class="carried swatch" style.left="{@grab.pointer.x}px" style.top="{@grab.pointer.y}px">
      <Thumbnail kind={kind}/>
    </div>
  }
}

// It's none unless the pointer is over the room.
fn placement_under(pointer: dragging.Point) -> Placement? {
  room = try page.rect("#room")
  scale = F64(room_width) / max(room.width, 1.0)
  point = Point {
    x: rounded((pointer.x - room.x) * scale),
    y: rounded((pointer.y - room.y) * scale),
  }

  if not room_bounds.has(point) { return none }
  Placement { x: point.x, y: point.y }
}
