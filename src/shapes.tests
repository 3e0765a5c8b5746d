// The proofs say that the checks accept nothing wrong. These say that they accept a close fit.

fn shape(corners: [(Int, Int)], radius: Int) -> Shape {
  Shape { corners: corners.map(((x, y)) => Spot { x, y }), radius }
}

expect shape([(0, 40), (30, 0)], 5).bounds() == Bounds { left: -5, top: -5, right: 35, bottom: 45 }

test "discs that touch have no gap, wherever they are in the list" {
  (disc, far) = (shape([(0, 0)], 20), shape([(10, 900)], 20))
  expect not have_gaps([shape([(30, 40)], 30), far, disc])
  expect have_gaps([shape([(30, 40)], 29), far, disc])
  expect not have_gaps([disc, far, disc])
}

test "slanted capsules can lie side by side, but not cross" {
  capsule = shape([(0, 0), (300, 400)], 20)
  expect have_gaps([capsule, shape([(40, -30), (340, 370)], 29)])
  expect not have_gaps([capsule, shape([(40, -30), (340, 370)], 30)])
  expect not have_gaps([capsule, shape([(0, 300), (400, 0)], 1)])
}
