// The finished picture as a friend searches it. Whatever is laid over the furniture is either a
// wash with no outline, or the furniture's own ink in another color.
import ../rules/geometry { Edge, Point, room_height, room_width }
import ../rules/hunt { Hunt }
import ../rules/pen
import ../rules/room { Room }
import ../rules/telltale
import ./picture { Backdrop, Furniture, Silhouette, point_of }

// How far an arrow key moves the lens.
const lens_step = 200

pub view HuntPicture(room: Room, hunt: Hunt, last_miss: Point?, on.guess: Point) {
  // Someone who has no pointer aims with a lens, which shows while the keyboard has the focus here.
  var lens = Point { x: room_width / 2, y: room_height / 2 }

  fn move_lens(across: Int, down: Int) {
    @lens = Point {
      x: (@lens.x + across * lens_step).clamp(0, room_width),
      y: (@lens.y + down * lens_step).clamp(0, room_height),
    }
  }

  <div class="frame">
    // allow(a11y): the arrows and Enter do what a click does.
    <svg
      class="room squint-{hunt.squints}"
      class.over={hunt.is_over()}
      viewBox="0 0 {room_width} {room_height}"
      role="application"
      aria-label="The picture. The arrow keys move a lens, and Enter makes a guess."
      tabindex="0"
      on.click={if event.click_count <= 1 { on.guess(point_of(event)) }}
      on.keydown.left.prevent={move_lens(-1, 0)}
      on.keydown.right.prevent={move_lens(1, 0)}
      on.keydown.up.prevent={move_lens(0, -1)}
      on.keydown.down.prevent={move_lens(0, 1)}
      on.keydown.enter={if not event.repeat { on.guess(@lens) }}
    >
      <Backdrop/>
      <Furniture pieces={room.shown()}/>
      if hunt.is_over() { <Silhouette pose={room.pose}/> }
      if hunt.is_over() or hunt.found > 0 or hunt.squints > 0 {
        <Telltales room={room} hunt={hunt}/>
      }
      if not hunt.is_over() {
        if last_miss is some(miss) {
          <circle class="miss" key={hunt.misses} cx={miss.x} cy={miss.y} r="220"/>
        }
        <circle class="lens" cx={@lens.x} cy={@lens.y} r="260"/>
      }
    </svg>
  </div>
}

view Telltales(room: Room, hunt: Hunt) {
  live telltales = telltale.all_in(room)

  <g class="telltales">
    for index, ink in @telltales key index {
      is_found = hunt.is_over() or hunt.parts()[..hunt.found].has(ink.part)
      if is_found or hunt.squints > 0 {
        <path
          class.found={is_found}
          data-part={ink.part.name}
          style.--order={index}
          d={path_of(ink.dashes)}
        />
      }
    }
  </g>
}

fn path_of(dashes: [Edge]) -> Text {
  dashes.map(dash => pen.svg_path([dash.from, dash.to])).join("")
}
