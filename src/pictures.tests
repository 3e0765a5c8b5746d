test "the check finds dots that touch, wherever they are in the list" {
  (a, b, far) = (Spot { x: 0, y: 0 }, Spot { x: 6, y: 8 }, Spot { x: 3, y: 90 })
  expect any_touch([b, far, a], 5)
  expect not any_touch([b, far, a], 4)
  expect any_touch([a, far, a], 1)
}

test "every picture up to 600 passes the check and fills the stage, on its coarsest grid" {
  for scene in scenes.count(1, 600, true) {
    picture = draw(scene, Grid.reaching(scene.number))
    units = picture.grid.units_per_pixel
    heights = picture.dots.map(dot => dot.y).sorted()
    widths = picture.dots.map(dot => dot.x).sorted()
    height = heights[scene.number - 1] - heights[0] + 2 * picture.radius
    width = widths[scene.number - 1] - widths[0] + 2 * picture.radius
    expect picture.radius == 70 * units or height > 500 * units or width > 1200 * units
  }
}
