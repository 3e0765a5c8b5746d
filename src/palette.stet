// The colors, chosen to stay distinct on a washed-out projector.
import ./groups
import ./scenes { Scene }

pub const paper = "#fffcf5"
pub const ink = "#26304a"
pub const soft_ink = "#5d6680"

// Each depth has to stand out from the one around it, so two shades take turns.
pub fn outline(depth: Int) -> Str {
  if depth % 2 == 0 { "#ddd4bf" } else { paper }
}

const wheel: List<[Int; 3]> = [
  [230, 57, 70],
  [244, 140, 6],
  [76, 168, 60],
  [0, 150, 170],
  [52, 100, 220],
  [156, 70, 200],
]

// Returns the color that's `step` out of `steps` of the way around the wheel.
fn hue(step: Int, steps: Int) -> Text {
  (at, beyond) = (step * wheel.size / steps, step * wheel.size % steps)
  (from, to) = (wheel[at], wheel[(at + 1) % wheel.size])
  var rgb = 0
  for channel in 0..3 {
    rgb = 256 * rgb + (from[channel] * (steps - beyond) + to[channel] * beyond) / steps
  }

  "#{rgb.hex(6)}"
}

// Each outermost group has its own color, and a prime's ring is a rainbow.
pub fn dot(scene: Scene, seat: Int) -> Text {
  require 0 <= seat < scene.number
  claim result == hue(groups.group_of(scene, 0, seat), groups.count_at(scene, 0))

  outermost = groups.level(scene, 0)
  hue(outermost.group_holding(seat), outermost.count)
}

test "twelve has three colors, four dots of each" {
  colors = List.filled_by(12, seat => dot(scenes.factored(12), seat))
  expect colors.chunks_by(color => color).map(run => run.size) == [4, 4, 4]
  expect Set.of(colors).size == 3
}

// With more groups than this, two neighbors on the wheel can round to the same color.
test "up to 337 groups each have a color of their own" {
  for count in 1..=337 {
    expect Set.of(List.filled_by(count, step => hue(step, count))).size == count
  }
}
