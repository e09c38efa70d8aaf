// Picks out the furniture's own ink where it traces the elephant. A hunt shows the animal by
// coloring that ink, so even the answer adds no line to the picture.
import ./elephant { Part }
import ./geometry { Edge, Mark, rounded }
import ./room { Room }
import ./shape { Shape, is_visible }
import ./tracing

// Edges are cut into dashes of about this length, since an edge may follow the outline only
// partway.
const dash_length = 30.0

// Ink between two marks is further from either than it is from the outline.
const margin = 80

pub data Telltale { part: Part, dashes: List<Edge> }

// There's one for each stretch that's traced, in order.
pub fn all_in(room: Room) -> List<Telltale> {
  animal = elephant.in_pose(room.pose)
  picture = room.picture()
  elephant.credited(room).map(number => Telltale {
    part: animal.parts[number - 1],
    dashes: dashes_along(animal.stretches[number - 1].marks, picture),
  })
}

fn dashes_along(marks: [Mark], picture: [Shape]) -> List<Edge> {
  var dashes = List<Edge>()
  for layer, shape in picture {
    if not marks.any(mark => shape.bounds.has(mark.at, margin: margin)) { continue }
    for edge in shape.edges() {
      followed = marks.filter(mark => tracing.follows(edge, mark, picture, layer))
      if followed.is_empty() { continue }
      dashes.append(cut_up(edge).filter(dash => {
        middle = dash.point_at(1, 2)
        followed.any(mark => mark.at.is_within(margin, middle))
          and is_visible(picture, layer, middle)
      }))
    }
  }

  dashes
}

fn cut_up(edge: Edge) -> List<Edge> {
  count = max(rounded(edge.heading().length() / dash_length), 1)
  List.filled_by(count, step => Edge {
    from: edge.point_at(step, count),
    to: edge.point_at(step + 1, count),
  })
}
