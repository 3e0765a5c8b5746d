// Writes the dance as an SVG file. It holds only numbers and this program's own words, so nothing
// needs escaping, and it's passed on in pieces because a long count is large.
import io
import ./dance { Frame }
import ./palette
import ./pictures { Grid, Picture, screen_height, screen_width, stage_height }
import ./shapes { Shape, Spot }
import ./timeline { Pace, Timeline, Track, arrival, departure, rest }
import ./troupes { Troupe }

const caption_width = 1500

// A viewer that can't animate shows the first picture.
pub fn write(frames: [Frame], pace: Pace, repeats: Bool, add: fn([u8]) fails io.Error) {
  require frames.size > 0
  proved require dance.is_dance(frames)

  // Every dot and outline is drawn in the units that it was checked in.
  claim before grid_transform(picture) {
    every frame in frames { frame.picture.grid == picture.grid }
  }

  timing = Timeline { scene_count: frames.size, pace, repeats }
  add("""
    <svg xmlns="http://www.w3.org/2000/svg" viewBox="0 0 {screen_width} {screen_height}" style="background:{palette.paper}" font-family="Verdana, DejaVu Sans, sans-serif" text-anchor="middle">
    <title>Dots dance into factors</title>
    <rect width="{screen_width}" height="{screen_height}" fill="{palette.paper}"/>

    """)
  for at, frame in frames { add(backdrop(frame.picture, at, timing)) }

  add(
    "<g id=\"dots\" {grid_transform(frames[0].picture)} fill=\"none\" stroke-linecap=\"round\">\n"
  )
  for at in 0..frames.size {
    for troupe in troupes.joining(frames, at) { add(troupe_path(frames, troupe, timing)) }
  }

  add("</g>\n</svg>\n")
}

// Chromium cuts a length short at 2^25, about 33 million, once it has multiplied it by the screen's
// density and the zoom. With a pixel written as less than this, the screen is under 1.6 million
// wide, which leaves room for a density of 3 at the highest zoom, 5.
const pixel_length_limit = 1000

// A fine grid has more units to a pixel than that. So lengths are written with the decimal point
// moved left by this many places, which loses nothing.
fn decimal_places(grid: Grid) -> Int {
  var places = 0
  while grid.units_per_pixel >= pixel_length_limit * 10.pow(places) { places += 1 }
  places
}

fn length(units: Int, grid: Grid) -> Text {
  require units >= 0

  places = decimal_places(grid)
  if places == 0 { return "{units}" }
  "{units / 10.pow(places)}.{(units % 10.pow(places)).zero_pad(places)}"
}

fn point(spot: Spot, grid: Grid) -> Text { "{length(spot.x, grid)} {length(spot.y, grid)}" }

// Makes a group measure in the picture's lengths. An inner <svg> with a viewBox would do that too,
// but Chromium gives it a clock of its own, and the dots could then drift from their captions.
fn grid_transform(picture: Picture) -> Text {
  scale = F64(10.pow(decimal_places(picture.grid))) / F64(picture.grid.units_per_pixel)
  "transform=\"scale({scale})\""
}

// Draws all that belongs to one picture alone: the outlines of its groups, and its caption.
fn backdrop(picture: Picture, at: Int, timing: Timeline) -> Text {
  var opacity = Track("opacity", if at == 0 { "1" } else { "0" })
  if at > 0 { opacity.change(arrival(at), rest(at), "1") }
  if at < timing.scene_count - 1 { opacity.change(departure(at), departure(at) + 1, "0") }

  equation = line_of_text(picture.scene.equation(), stage_height + 80, 80, palette.ink)
  description = line_of_text(picture.scene.description(), stage_height + 138, 38, palette.soft_ink)
  contents = timing.animation(opacity) + outlines(picture) + equation + description

  // Without `will-change`, Chromium repaints the backdrops along with the dots, in every frame.
  "<g class=\"scene\" style=\"will-change:opacity\" opacity=\"{opacity.start()}\">\n{contents}</g>\n"
}

// A line that would be too wide is set smaller. Its characters average under 0.6 of the font size.
fn line_of_text(text: Str, baseline: Int, font_size: Int, color: Str) -> Text {
  size = min(font_size, caption_width * 10 / (6 * text.char_count()))
  "<text x=\"{screen_width / 2}\" y=\"{baseline}\" font-size=\"{size}\" fill=\"{color}\">{text}</text>\n"
}

// A round stroke thickens a spot into a disc and a line into a capsule, so one path can draw all
// the groups of a size.
fn outlines(picture: Picture) -> Text {
  if picture.layers.is_empty() { return "" }

  var text = "<g {grid_transform(picture)} stroke-linecap=\"round\" stroke-linejoin=\"round\">\n"
  for depth, layer in picture.layers {
    color = palette.outline(depth)
    for alike in layer.chunks_by(shape => shape.radius) {
      path = alike.map(shape => polygon(shape, picture.grid)).join("")
      width = length(2 * alike[0].radius, picture.grid)
      text.add(
        "<path fill=\"{color}\" stroke=\"{color}\" stroke-width=\"{width}\" d=\"{path}\"/>\n"
      )
    }
  }

  text + "</g>\n"
}

fn polygon(shape: Shape, grid: Grid) -> Text {
  "M" + shape.corners.map(corner => point(corner, grid)).join("L") + "Z"
}

// How a troupe looks at rest, as the values of its attributes. Each dot is a line of no length,
// which a round stroke thickens into a disc.
type Pose { places: Text, width: Text, color: Text }

fn pose(picture: Picture, seats: [Int]) -> Pose {
  Pose {
    places: seats.map(seat => "M{point(picture.dots[seat], picture.grid)}h0").join(""),
    width: length(2 * picture.radius, picture.grid),
    color: palette.dot(picture.scene, seats[0]),
  }
}

// Draws a troupe for the whole count. Its dots travel in their old group's color, so that the group
// can be seen to stay together. Dots that join later grow from nothing in their seats, in dark ink,
// and ones that leave shrink to nothing where they sat.
fn troupe_path(frames: [Frame], troupe: Troupe, timing: Timeline) -> Text {
  (joins, leaves) = (troupe.joins, troupe.leaves)
  first = pose(frames[joins].picture, troupe.seats(joins))
  start = if joins == 0 { first } else { Pose { ..first, width: "0", color: palette.ink } }

  var places = Track("d", start.places)
  var width = Track("stroke-width", start.width), color = Track("stroke", start.color)
  for at in max(joins, 1)..leaves {
    next = pose(frames[at].picture, troupe.seats(at))
    places.change(departure(at - 1), arrival(at), next.places)
    width.change(departure(at - 1), arrival(at), next.width)
    color.change(arrival(at), rest(at), next.color)
  }

  if leaves < frames.size { width.change(departure(leaves - 1), arrival(leaves), "0") }

  animations = timing.animation(places) + timing.animation(width) + timing.animation(color)
  """
    <path d="{start.places}" stroke-width="{start.width}" stroke="{start.color}">{animations}</path>

    """
}
