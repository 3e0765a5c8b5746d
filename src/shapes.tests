// The proofs say that the checks accept nothing wrong. These say that they accept a close fit.

fn shape(corners: [(Int, Int)], radius: Int) -> Shape {
  Shape { corners: corners.map(((x, y)) => Spot { x, y }), radius }
}

expect shape([(0, 40), (30, 0)], 5).bounds() == Bounds { left: -5, top: -5, right: 35, bottom: 45 }

test "discs that touch have no gap, wherever they are in the list" {
  (disc, far) = (shape([(0, 0)], 20), shape([(10, 900)], 20))
  expect not have_gaps([shape([(30, 40)], 30), far, disc])
  expect have_gaps([shape([(30, 40)], 29), far, disc])
  expect not have_gaps([disc, far, disc])
}

test "slanted capsules can lie side by side, but not cross" {
  capsule = shape([(0, 0), (300, 400)], 20)
  expect have_gaps([capsule, shape([(40, -30), (340, 370)], 29)])
  expect not have_gaps([capsule, shape([(40, -30), (340, 370)], 30)])
  expect not have_gaps([capsule, shape([(0, 300), (400, 0)], 1)])
}

test "a shape holds a disc just when a ruler says so, upright or slanted" {
  (width, height) = each((0, 0), (12, 0), (0, 12), (12, 16))
  (cos, sin) = each((5, 0), (4, 3), (-3, 4))  // These also make every length 5 times as long.
  upright = [(width, height), (0, height), (0, 0), (width, 0)]
  outline = shape(upright.map(((x, y)) => (x * cos - y * sin, x * sin + y * cos)), 35)
  for x in -8..=20 {
    for y in -8..=24 {
      (across, down) = (x - x.clamp(0, width), y - y.clamp(0, height))
      center = Spot { x: x * cos - y * sin, y: x * sin + y * cos }
      expect outline.holds_disc(center, 10) == (across * across + down * down <= 25)
    }
  }
}

test "a disc holds a capsule until one end pokes out" {
  disc = shape([(0, 0)], 60)
  expect disc.holds(shape([(0, 10), (30, 40)], 10))
  expect not disc.holds(shape([(0, 10), (30, 41)], 10))
  expect not disc.holds(shape([(0, 0)], 61))
}

test "the grid of a billion dots doesn't overflow the checks" {
  (side, radius) = (70_000_000_000, 20_000_000)
  square = shape([(side, side), (0, side), (0, 0), (side, 0)], radius)
  expect square.holds_disc(Spot { x: side / 2, y: 0 }, radius)
  expect has_gap(square, shape([(2 * side, side / 2)], radius))
}
