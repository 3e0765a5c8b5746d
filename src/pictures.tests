import ./choices

test "the check finds dots that touch, wherever they are in the list" {
  (a, b, far) = (Spot { x: 0, y: 0 }, Spot { x: 6, y: 8 }, Spot { x: 3, y: 90 })
  expect any_touch([b, far, a], 5)
  expect not any_touch([b, far, a], 4)
  expect any_touch([a, far, a], 1)
}

fn check_fills_stage(scene: Scene) {
  picture = draw(scene, Grid.reaching(scene.number))
  units = picture.grid.units_per_pixel
  heights = picture.dots.map(dot => dot.y).sorted()
  widths = picture.dots.map(dot => dot.x).sorted()
  height = heights[scene.number - 1] - heights[0] + 2 * picture.radius
  width = widths[scene.number - 1] - widths[0] + 2 * picture.radius
  expect picture.radius == 70 * units or height > 500 * units or width > 1200 * units
}

test "every picture up to 600 passes the check and fills the stage, on its coarsest grid" {
  for scene in scenes.count(choices.range(1, 600), true) { check_fills_stage(scene) }
}

test "every picture up to 600 in groups of any size passes the check and fills the stage" {
  set_time_limit(120s)
  for size in 2..=300 {
    for count in 2..=600 / size { check_fills_stage(scenes.factored(count * size, size)) }
  }
}

test "the nesting check finds a stray dot, an outline that pokes out, and another scene's groups" {
  twelve = draw(scenes.factored(12), Grid.reaching(12))
  (scene, layers, dots, radius) = (twelve.scene, twelve.layers, twelve.dots, twelve.radius)
  expect shows_nesting(layers, scene, dots, radius)

  var swapped = copy dots
  swapped.swap(1, 2)  // These share a group of four, but not a pair.
  expect not shows_nesting(layers, scene, swapped, radius)

  var swollen = copy layers
  swollen[1][5].radius = layers[0][2].radius + 2
  expect not shows_nesting(swollen, scene, dots, radius)

  expect not shows_nesting(layers[..1], scenes.interlude(12) else panic("even"), dots, radius)
}

test "an outline may reach the stage's edge, but not pass it" {
  (x, y) = each((10, 300), (1590, 300), (300, 10), (300, 720))
  (corners, grid) = (List.filled(1, Spot { x, y }), Grid { units_per_pixel: 1 })
  expect is_spaced_on_stage([Shape { corners, radius: 10 }], grid)
  expect not is_spaced_on_stage([Shape { corners, radius: 11 }], grid)
}
