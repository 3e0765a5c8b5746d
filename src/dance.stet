// Follows each dot through the count, from the picture that it joins in until it leaves. A dot that
// has left never comes back.
import ./moves
import ./pictures { Grid, Picture }
import ./scenes { Scene }
import ./seating

// A resting picture, and the seat that each dot takes in it. The dots that stay are listed by their
// seats in the picture before, and then come any that join.
pub type Frame { pub readonly picture: Picture, pub readonly seats: List<Int> }
  claim @seats.size == @picture.dots.size and seating.is_shuffle(@seats)

// A dot goes by the frame that it joins in, and its position in that frame's list of seats.
pub data Dot { joins: Int, index: Int }

fn opening(take picture: Picture) -> Frame {
  seats = List.filled_by(picture.dots.size, dot => dot)
  Frame { picture, seats }
}

fn Frame.followed_by(self, take picture: Picture) -> Frame {
  seats = moves.regroup(@picture, picture)
  Frame { picture, seats }
}

// Whether one set of dots can play these frames, because they measure in the same units.
pub spec fn is_dance(frames: [Frame]) -> Bool {
  every frame in frames { frame.picture.grid == frames[0].picture.grid }
}

// Whether a dot is one of the extra ones that its frame has, beyond those of the frame before.
pub spec fn is_cast(frames: [Frame], dot: Dot) -> Bool {
  0 <= dot.joins < frames.size
    and 0 <= dot.index < frames[dot.joins].seats.size
    and (dot.joins == 0 or dot.index >= frames[dot.joins - 1].seats.size)
}

// A dot's seat in one frame, or none if it has yet to join, or has left.
pub spec fn seat_in(frames: [Frame], dot: Dot, at: Int) -> Int? {
  claim if result is some(seat) {
    0 <= dot.joins <= at < frames.size and 0 <= seat < frames[at].seats.size
  }

  decreases max(at, 0)

  if not is_cast(frames, dot) or not (dot.joins <= at < frames.size) { return none }
  if at == dot.joins { return frames[at].seats[dot.index] }
  previous = seat_in(frames, dot, at - 1) else return none
  if previous < frames[at].seats.size { frames[at].seats[previous] } else { none }
}

// The harm that a wrong seat would do: two dots of a resting picture in one place.
pub proof fn dots_rest_apart(frames: [Frame], dot: Dot, other: Dot, at: Int) {
  require dot != other
  claim if seat_in(frames, dot, at) is some(seat) and seat_in(frames, other, at) is some(next) {
    picture = frames[at].picture
    seat != next and pictures.are_apart(picture.dots[seat], picture.dots[next], picture.radius)
  }

  decreases max(at, 0)

  if at > 0 { dots_rest_apart(frames, dot, other, at - 1) }
}

// The harm that a lost dot would do: a gap in a resting picture.
pub proof fn no_seat_is_empty(frames: [Frame], at: Int, seat: Int) {
  require 0 <= at < frames.size, 0 <= seat < frames[at].picture.scene.number
  claim any dot: Dot { seat_in(frames, dot, at) == seat }
  decreases at

  seats = frames[at].seats
  pigeonhole_in_range(seats, each => each, 0, seats.size)
  index = seats.find(seat) else return
  if at > 0 and index < frames[at - 1].seats.size {
    no_seat_is_empty(frames, at - 1, index)
  } else {
    prove seat_in(frames, Dot { joins: at, index }, at) == seat
  }
}

// Returns the dots that are new in a frame.
pub fn joining(frames: [Frame], at: Int) -> List<Dot> {
  claim every dot: Dot {
    result.has(dot) == (dot.joins == at and is_cast(frames, dot))
  }

  claim if at > 0 {
    result.size == max(frames[at].picture.scene.number - frames[at - 1].picture.scene.number, 0)
  }

  had = if at == 0 { 0 } else { frames[at - 1].seats.size }
  var dots = List<Dot>()
  for index in had..frames[at].seats.size {
    invariant every dot: Dot {
      dots.has(dot) == (dot.joins == at and had <= dot.index < index)
    }

    dots.push(Dot { joins: at, index })
  }

  dots
}

// Returns a dot's seat in each frame that it's in, starting with the one that it joins in.
pub fn route(frames: [Frame], dot: Dot) -> List<Int> {
  proved require is_cast(frames, dot)
  claim every step, seat in result { seat_in(frames, dot, dot.joins + step) == seat }
  claim seat_in(frames, dot, dot.joins + result.size) is none

  // No dot leaves unless the number goes down.
  claim every at in 1..frames.size {
    if at == dot.joins + result.size {
      frames[at].picture.scene.number < frames[at - 1].picture.scene.number
    }
  }

  var seats = List<Int>(), seat = dot.index
  for frame in frames[dot.joins..] {
    seat = frame.seats.get(seat) else break
    seats.push(seat)
  }

  seats
}

pub fn choreograph(count: [Scene]) -> List<Frame> {
  require count.size > 0
  claim result.size == count.size and is_dance(result)
  claim every at in 0..count.size { result[at].picture.scene == count[at] }

  // If a picture comes twice running, each dot keeps its seat.
  claim every at in 1..count.size {
    if count[at] == count[at - 1] {
      every dot, seat in result[at].seats { seat == dot }
    }
  }

  highest = count.max_by(scene => scene.number) else panic("a count has a scene")
  grid = Grid.reaching(highest.number)
  var frames: List<Frame> = [opening(pictures.draw(count[0], grid))]
  for at in 1..count.size {
    // Each frame so far shows its own scene, on the grid that they all share.
    invariant every done, frame in frames {
      frame.picture.scene == count[done] and frame.picture.grid == grid
    }

    frames.push(frames[at - 1].followed_by(pictures.draw(count[at], grid)))
  }

  frames
}
