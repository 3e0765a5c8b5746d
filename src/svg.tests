import ./choices
import ./pictures { Grid }
import ./scenes

// Chromium cuts any length short at 2^25, once it has multiplied it by the screen's density and the
// zoom. This leaves room for a density of 3 at the highest zoom, which is 5.
const longest_length = 2_000_000.0

fn numbers_in(text: Str) -> List<F64> {
  text.split_in(ascii_set_where(c => c is not '0'..='9' | '.')).filter_map(word => word.to_float())
}

fn values_of(attribute: Str, text: Str) -> List<F64> {
  text.split_text(" {attribute}=\"").list()[1..].flat_map(rest => numbers_in(rest.cut('"').0))
}

type Small = Int where 1 <= it <= 200
type Beyond = Int where 0 <= it <= 999

test "a browser can hold every length of a picture, whatever it's counted with" (
  number: Small,
  thousands: Beyond,
  ones: Beyond,
) {
  grid = Grid.reaching(max(number, 1000 * thousands + ones))
  picture = pictures.draw(each(scenes.count(choices.range(number, number), true)), grid)
  [scale] = numbers_in(grid_transform(picture)) else panic("there's one scale")

  var written = values_of("stroke-width", outlines(picture)) + values_of("d", outlines(picture))
  var meant = List<Int>()
  for layer in picture.layers {
    meant.append(layer.chunks_by(shape => shape.radius).map(alike => 2 * alike[0].radius))
  }

  for layer in picture.layers {
    for shape in layer {
      for corner in shape.corners { meant.extend([corner.x, corner.y]) }
    }
  }

  for seat, dot in picture.dots {
    drawn = pose(picture, seat)
    written.append(numbers_in("{drawn.position} {drawn.radius}"))
    meant.extend([dot.x, dot.y, picture.radius])
  }

  expect written.size == meant.size
  for at, length in written {
    expect length <= longest_length
    expect (length * scale * F64(grid.units_per_pixel) - F64(meant[at])).abs() < 0.001
  }
}
