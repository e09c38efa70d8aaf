// The finished picture as a file, in black and white so that it can be printed and colored in.
import ./geometry { room_height, room_width }
import ./pen
import ./puzzle { Puzzle }

// A viewBox cuts nothing off, so without the clip a piece would run on past the room's sides.
pub fn svg_file(puzzle: Puzzle) -> Text {
  var svg = """
    <svg xmlns="http://www.w3.org/2000/svg" viewBox="0 0 {room_width} {room_height}">
    <title>Find the elephant</title>
    <rect width="{room_width}" height="{room_height}" fill="white"/>
    <clipPath id="room"><rect width="{room_width}" height="{room_height}"/></clipPath>
    <g clip-path="url(#room)" stroke="black" stroke-width="18" stroke-linecap="round" stroke-linejoin="round" fill-rule="evenodd">

    """
  for shape in puzzle.room.picture() {
    fill = if shape.tone == :line { "none" } else { "white" }
    svg.add("<path fill=\"{fill}\" d=\"{pen.svg_path(shape.points)}\"/>\n")
  }

  svg + "</g>\n</svg>\n"
}
