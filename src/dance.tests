import ./choices
import ./primes { Number }

test "each dot goes where the move from its last seat leads" {
  frames = choreograph(scenes.count(choices.range(5, 30), true))
  for at in 1..frames.size {
    next_seats = moves.regroup(frames[at - 1].picture, frames[at].picture)
    for joins in 0..at {
      for dot in joining(frames, joins) {
        seats = route(frames, dot)
        expect seats[at - joins] == next_seats[seats[at - joins - 1]]
      }
    }
  }
}

test "as many dots join or leave as the numbers differ by" {
  lesson: List<Number> = [6, 24, 12, 8, 15, 12]
  frames = choreograph(lesson.map(number => scenes.factored(number)))
  var joined = List<Int>(), left = List.filled(frames.size + 1, 0)
  for at in 0..frames.size {
    dots = joining(frames, at)
    joined.push(dots.size)
    for dot in dots { left[at + route(frames, dot).size] += 1 }
  }

  expect joined == [6, 18, 0, 0, 7, 0]
  expect left == [0, 0, 12, 4, 0, 3, 12]  // The last twelve are still there at the end.
}

test "dots make short trips, on average under a quarter of the stage's height" {
  frames = choreograph(scenes.count(choices.range(10, 100), false))
  var total = 0.0, trips = 0
  for at in 1..frames.size {
    for seat, from in frames[at - 1].picture.dots {
      to = frames[at].picture.dots[frames[at].seats[seat]]
      total += F64(to.x - from.x).hypot(F64(to.y - from.y))
      trips += 1
    }
  }

  stage = F64(pictures.stage_height * frames[0].picture.grid.units_per_pixel)
  expect total / F64(trips) < stage / 4.0
}
