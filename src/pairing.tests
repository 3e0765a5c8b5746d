import vectors { vec2 }

fn circle(count: Int) -> List<Point> {
  List.filled_by(count, index => {
    angle = 6.28 * F64(index) / F64(count)
    vec2(angle.cos(), angle.sin()).scale(1000.0)
  })
}

test "the nearest goals are taken, and the furthest start is left out" {
  starts = [vec2(0.0, 90.0), vec2(10.0, 0.0), vec2(-10.0, 0.0)]
  expect assign(starts, [vec2(-12.0, 0.0), vec2(12.0, 0.0)]) == [none, 1, 0]
}

test "as many as possible are paired, each goal once, even when the problem is halved" {
  (starts, goals) = (each(0, 1, 7, 301, 302), each(0, 1, 7, 301, 302))
  taken = assign(circle(starts), circle(goals)).filter_map(goal => goal)
  expect taken.size == min(starts, goals) and Set.of(taken).size == taken.size
}

test "halving leaves points that are already in place where they are" {
  expect assign(circle(500), circle(500)).filter_map(goal => goal) == List.filled_by(500, at => at)
}
