import ./choices
import ./pictures { Grid }
import ./primes
import ./scenes

// Chromium cuts any length short at 2^25, once it has multiplied it by the screen's density and the
// zoom. This leaves room for a density of 3 at the highest zoom, which is 5.
const longest_length = 2_000_000.0

fn numbers_in(text: Str) -> List<F64> {
  text.split_in(ascii_set_where(c => c is not '0'..='9' | '.')).filter_map(word => word.to_float())
}

fn values_of(attribute: Str, text: Str) -> List<F64> {
  text.split_text(" {attribute}=\"").list()[1..].flat_map(rest => numbers_in(rest.cut('"').0))
}

type Small = Int where 1 <= it <= 200
type Beyond = Int where 0 <= it <= 999

test "a browser can hold every length of a picture, whatever it's counted with" (
  number: Small,
  thousands: Beyond,
  ones: Beyond,
) {
  grid = Grid.reaching(max(number, 1000 * thousands + ones))
  picture = pictures.draw(each(scenes.count(choices.range(number, number), true)), grid)
  [scale] = numbers_in(grid_transform(picture)) else panic("there's one scale")

  var written = values_of("stroke-width", outlines(picture)) + values_of("d", outlines(picture))
  var meant = List<Int>()
  for layer in picture.layers {
    meant.append(layer.chunks_by(shape => shape.radius).map(alike => 2 * alike[0].radius))
  }

  for layer in picture.layers {
    for shape in layer {
      for corner in shape.corners { meant.extend([corner.x, corner.y]) }
    }
  }

  for seat, dot in picture.dots {
    drawn = pose(picture, [seat])
    written.append(numbers_in("{drawn.places} {drawn.width}"))
    meant.extend([dot.x, dot.y, 0, 2 * picture.radius])
  }

  expect written.size == meant.size
  for at, length in written {
    expect length <= longest_length
    expect (length * scale * F64(grid.units_per_pixel) - F64(meant[at])).abs() < 0.001
  }
}

// A browser works out every animation in every frame. In Chromium without a GPU, 5,000 of them take
// about a tenth of a second, and 30,000 can take over two.
const most_animations = 5000

type Round = Int where 1 <= it <= 10_000

// Returns the nearest number below that has no factor above 7.
fn rounded_down(number: Round) -> Round {
  if primes.prime_factors(number).all(factor => factor <= 7) { return number }
  rounded_down(number - 1)
}

type Lesson = List<Round> where 1 <= it.size <= 5

test "a short lesson of round numbers is light to play, however many dots it has" (
  lesson: Lesson,
  has_interludes: Bool,
) {
  set_time_limit(120s)
  choice: choices.Choice = :list(lesson.map(number => primes.Number(rounded_down(number))))
  var file = List<u8>()
  write(
    dance.choreograph(scenes.count(choice, has_interludes)),
    4s,
    false,
    piece => file.extend(piece),
  )
  expect file.utf8_lossy().count("<animate") <= most_animations
}
