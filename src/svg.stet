// Writes the dance as an SVG file. It holds only numbers and this program's own words, so nothing
// needs escaping, and it's passed on in pieces because a long count is large.
import io
import ./dance { Frame }
import ./palette
import ./pictures { Picture, Shape, screen_height, screen_width, stage_height }

const caption_width = 1500

pub fn write(frames: [Frame], add: fn([u8]) fails io.Error) {
  require frames.size > 0

  opening = frames[0]
  add("""
    <svg xmlns="http://www.w3.org/2000/svg" viewBox="0 0 {screen_width} {screen_height}" style="background:{palette.paper}" font-family="Verdana, DejaVu Sans, sans-serif" text-anchor="middle">
    <title>Dots dance into factors</title>
    <rect width="{screen_width}" height="{screen_height}" fill="{palette.paper}"/>

    """)
  add(backdrop(opening.picture))
  add("<svg id=\"dots\" {grid_attributes(opening.picture)}>\n")
  for dot in 0..opening.seats.size { add(circle(opening, dot)) }
  add("</svg>\n</svg>\n")
}

// These make an inner <svg> measure in the picture's units.
fn grid_attributes(picture: Picture) -> Text {
  units = picture.grid.units_per_pixel
  "viewBox=\"0 0 {screen_width * units} {screen_height * units}\""
}

// Draws all that belongs to one picture alone: the outlines of its groups, and its caption.
fn backdrop(picture: Picture) -> Text {
  equation = line_of_text(picture.scene.equation(), stage_height + 80, 80, palette.ink)
  description = line_of_text(picture.scene.description(), stage_height + 138, 38, palette.soft_ink)
  "<g class=\"scene\">\n{outlines(picture)}{equation}{description}</g>\n"
}

// A line that would be too wide is set smaller. Its characters average under 0.6 of the font size.
fn line_of_text(text: Str, baseline: Int, font_size: Int, color: Str) -> Text {
  size = min(font_size, caption_width * 10 / (6 * text.char_count()))
  "<text x=\"{screen_width / 2}\" y=\"{baseline}\" font-size=\"{size}\" fill=\"{color}\">{text}</text>\n"
}

// A round stroke thickens a spot into a disc and a line into a capsule, so one path can draw all
// the groups of a size.
fn outlines(picture: Picture) -> Text {
  if picture.layers.is_empty() { return "" }

  var text = "<svg {grid_attributes(picture)} stroke-linecap=\"round\" stroke-linejoin=\"round\">\n"
  for depth, layer in picture.layers {
    color = palette.outline(depth)
    for alike in layer.chunks_by(shape => shape.radius) {
      path = alike.map(shape => polygon(shape)).join("")
      width = 2 * alike[0].radius
      text.add(
        "<path fill=\"{color}\" stroke=\"{color}\" stroke-width=\"{width}\" d=\"{path}\"/>\n"
      )
    }
  }

  text + "</svg>\n"
}

fn polygon(shape: Shape) -> Text {
  "M" + shape.corners.map(corner => "{corner.x} {corner.y}").join("L") + "Z"
}

fn circle(frame: Frame, dot: Int) -> Text {
  spot = frame.spot(dot)
  color = palette.dot(frame.picture.scene, frame.seats[dot])
  "<circle transform=\"translate({spot.x} {spot.y})\" r=\"{frame.picture.radius}\" fill=\"{color}\"/>\n"
}
