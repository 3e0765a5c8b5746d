fn distance(a: Point, b: Point) -> F64 { (a - b).length() }

// Returns the shortest distance between dots that are in different runs of `size` dots.
fn gap_between_groups(dots: [Point], size: Int) -> F64 {
  var gap = F64.infinity()
  for i, a in dots {
    for j in 0..i {
      if i / size != j / size { gap = min(gap, distance(a, dots[j])) }
    }
  }

  gap
}

test "each depth has an outline for each of its groups" {
  expect arrange(scenes.factored(12)).layers.map(layer => layer.size) == [3, 6]
  expect arrange(scenes.factored(210)).layers.map(layer => layer.size) == [7, 35, 105]
  expect arrange(scenes.factored(13)).layers.is_empty()
  expect arrange(scenes.interlude(12) else panic("even")).layers.map(layer => layer.size) == [2]
}

test "dots don't touch, and outer groups stand further apart than inner ones" {
  for number in 1..=400 {
    dots = arrange(scenes.factored(number)).dots
    var size = 1, inner_gap = 2.0
    for factor in primes.prime_factors(number).reversed() {
      gap = gap_between_groups(dots, size)
      expect gap > inner_gap * 1.05
      inner_gap = gap
      size *= factor
    }
  }
}
