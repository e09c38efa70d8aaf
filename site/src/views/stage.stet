// The room as the player arranges it, by dragging its pieces, the elephant and their handles.
import ../rules/geometry { Point, room_height, room_width }
import ../rules/gesture { Hold, Subject }
import ../rules/pen
import ../state/display
import ../state/drag
import ../state/selection
import ../state/workshop
import ./guide { Guide }
import ./picture { Backdrop, Furniture, in_room_units, point_of }

// A press becomes a drag once it has moved this many pixels.
const click_slack = 3.0

data Press { pointer: Int, hold: Hold, is_drag: Bool = false }

var press: Press? = none

// How near a handle a press has to be. A finger is less exact than a mouse.
fn reach_of(event: PointerEvent) -> Int {
  in_room_units(if event.touch { 24.0 } else { 15.0 }, event)
}

fn begin(event: PointerEvent) {
  is_second_finger = @press is some(press) and press.pointer != event.id
  if event.button != 0 or is_second_finger { return }

  cancel()
  hold = gesture.take_hold(workshop.room, selection.subject, point_of(event), reach_of(event))
  match hold?.subject {
    some(:piece(piece)) => selection.select_piece(piece.id)
    else => selection.clear_unless_elephant()
  }

  @press = Press { pointer: event.id, hold: hold else return }
  drag.begin()
}

fn follow(event: PointerEvent) {
  if edit @press is some(press) and press.pointer == event.id {
    point = point_of(event)
    if not point.is_within(in_room_units(click_slack, event), press.hold.from) {
      press.is_drag = true
    }

    if press.is_drag { drag.place(press.hold.subject, press.hold.dragged_to(point)) }
  }
}

fn release(event: PointerEvent) {
  ended = @press else return
  if ended.pointer != event.id { return }

  // A plain click means the piece that's seen there, even if something else is selected.
  if not ended.is_drag and ended.hold.grip == :body {
    match gesture.piece_at(workshop.room, ended.hold.from, reach_of(event) / 3) {
      some(piece) => selection.select_piece(piece.id)
      none => selection.clear_unless_elephant()
    }
  }

  @press = none
  drag.end()
}

fn cancel() {
  @press = none
  drag.call_off()
}

pub view Stage() {
  // If the player left this screen in the middle of a drag, its end was never heard.
  task forget_old_drag { cancel() }

  <div class="frame">
    <svg
      id="room"
      class="room"
      class.placing={selection.subject is some(:elephant(_))}
      class.holding={@press is not none}
      viewBox="0 0 {room_width} {room_height}"
      role="img"
      aria-label="The room"
      on.pointerdown={begin(event)}
      on.pointermove={follow(event)}
      on.pointerup={release(event)}
      on.pointercancel={if @press?.pointer == event.id { cancel() }}
    >
      <Backdrop/>
      <Furniture pieces={workshop.room.shown()}/>
      if display.is_guide_on {
        <Guide elephant={workshop.elephant} credited={workshop.progress.credited}/>
      }
      if selection.subject is some(subject) { <Selection subject={subject}/> }
    </svg>
  </div>
}

view Selection(subject: Subject) {
  <g class="selection">
    <path class="box" d={pen.svg_path(gesture.box_around(subject))}/>
    <Handle
      at={gesture.turn_handle(subject)}
      symbol="M 52 20 A 55 55 0 1 1 48 -28 M 56 -66 V -22 H 12"
    />
    <Handle
      at={gesture.size_handle(subject)}
      symbol="M -45 -45 L 45 45 M -45 -2 V -45 H -2 M 45 2 V 45 H 2"
    />
  </g>
}

view Handle(at: Point, symbol: Str) {
  <g transform="translate({at.x} {at.y})">
    <g class="handle"><circle r="125"/><path d={symbol}/></g>
  </g>
}
