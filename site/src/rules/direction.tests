import ./geometry { Point, rounded }

fn toward(degrees: Int) -> Point {
  angle = F64(degrees).to_radians()
  Point { x: rounded(angle.cos() * 5000.0), y: rounded(angle.sin() * 5000.0) }
}

test "directions agree up to 19 degrees apart, and not from 20, whichever way they point" {
  for outline in 0..360 by 7 {
    mark = Mark { at: Point { x: 0, y: 0 }, heading: toward(outline) }
    for apart in 0..360 {
      edge = Edge { from: mark.at, to: toward(outline + apart) }
      expect is_parallel(mark, edge) == (min(apart % 180, 180 - apart % 180) <= 19)
    }
  }
}
