test "each dot goes where the move from its last seat leads" {
  frames = choreograph(scenes.count(5, 30, true))
  for at in 1..frames.size {
    next_seats = moves.regroup(frames[at - 1].picture, frames[at].picture)
    for dot, seat in frames[at - 1].seats { expect frames[at].seats[dot] == next_seats[seat] }
  }
}

test "dots make short trips, on average under a quarter of the stage's height" {
  frames = choreograph(scenes.count(10, 100, false))
  var total = 0.0, trips = 0
  for at in 1..frames.size {
    for dot in 0..frames[at - 1].seats.size {
      (from, to) = (frames[at - 1].spot(dot), frames[at].spot(dot))
      total += F64(to.x - from.x).hypot(F64(to.y - from.y))
      trips += 1
    }
  }

  stage = F64(pictures.stage_height * frames[0].picture.grid.units_per_pixel)
  expect total / F64(trips) < stage / 4.0
}
