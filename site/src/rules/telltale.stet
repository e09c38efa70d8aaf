// Picks out the furniture's own ink where it traces the elephant. A hunt shows the animal by
// coloring that ink, so even the answer adds no line to the picture.
import ./elephant { Part }
import ./geometry { Edge, Mark, lies_on, rounded }
import ./room { Room }
import ./shape { Shape, is_visible }
import ./tracing

// Edges are cut into dashes of about this length, since an edge may follow the outline only
// partway.
const dash_length = 30.0

// Ink between two marks is further from either than it is from the outline.
const usual_margin = 80

// A larger elephant's marks are further apart, but a smaller one's ink may be as far off as ever.
fn margin_at(size: Int) -> Int { usual_margin * max(size, 100) / 100 }

pub data Telltale { part: Part, dashes: List<Edge> }

// Whether the dash is part of this edge of `picture[layer]`, and can be seen at both of its ends
// and at its middle.
spec fn shows_on(dash: Edge, edge: Edge, picture: [Shape], layer: Size) -> Bool {
  lies_on(dash.from, edge)
    and lies_on(dash.to, edge)
    and is_visible(picture, layer, dash.from)
    and is_visible(picture, layer, dash.point_at(1, 2))
    and is_visible(picture, layer, dash.to)
}

// Whether the dash shows on an edge of the picture that follows one of the marks.
spec fn is_visible_ink(dash: Edge, marks: [Mark], picture: [Shape]) -> Bool {
  any layer in 0..picture.size {
    any index in 0..picture[layer].edge_count() {
      shows_on(dash, picture[layer].edge(index), picture, layer)
        and any mark in marks { tracing.follows(picture, layer, index, mark) }
    }
  }
}

// There's one for each stretch that's traced, in order.
pub fn all_in(room: Room) -> List<Telltale> {
  claim result.size == elephant.credited(room).size
  claim every index, number in elephant.credited(room) {
    marks = elephant.in_pose(room.pose).stretches[number - 1].marks
    result[index].part == elephant.in_pose(room.pose).parts[number - 1]
      and every dash in result[index].dashes { is_visible_ink(dash, marks, room.picture()) }
  }

  animal = elephant.in_pose(room.pose)
  picture = room.picture()
  elephant.credited(room).map(number => Telltale {
    part: animal.parts[number - 1],
    dashes: dashes_along(animal.stretches[number - 1].marks, picture, size: room.pose.size),
  })
}

fn dashes_along(marks: [Mark], picture: [Shape], size: Int = 100) -> List<Edge> {
  claim every dash in result { is_visible_ink(dash, marks, picture) }

  margin = margin_at(size)

  var dashes = List<Edge>()
  for layer, shape in picture {
    invariant every dash in dashes { is_visible_ink(dash, marks, picture) }

    if not marks.any(mark => shape.bounds.has(mark.at, margin: margin)) { continue }
    for index in 0..shape.edge_count() {
      dashes.append(dashes_of_edge(picture, layer, index, marks, margin))
    }
  }

  dashes
}

fn dashes_of_edge(
  picture: [Shape],
  layer: Size,
  index: Int,
  marks: [Mark],
  margin: Int,
) -> List<Edge> {
  claim every dash in result { shows_on(dash, picture[layer].edge(index), picture, layer) }
  claim result.is_empty() or any mark in marks { tracing.follows(picture, layer, index, mark) }

  followed = marks.filter(mark => tracing.follows(picture, layer, index, mark))
  if followed.is_empty() { return [] }
  cut_up(picture[layer].edge(index)).filter(dash => {
    middle = dash.point_at(1, 2)
    followed.any(mark => mark.at.is_within(margin, middle))
      and is_visible(picture, layer, dash.from)
      and is_visible(picture, layer, middle)
      and is_visible(picture, layer, dash.to)
  })
}

fn cut_up(edge: Edge) -> List<Edge> {
  claim every dash in result { lies_on(dash.from, edge) and lies_on(dash.to, edge) }

  count = max(rounded(edge.heading().length() / dash_length), 1)
  List.filled_by(count, step => Edge {
    from: edge.point_at(step, count),
    to: edge.point_at(step + 1, count),
  })
}
