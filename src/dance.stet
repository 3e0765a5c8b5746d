// Follows each dot through the whole count. Dots are numbered in the order that they join.
import ./moves
import ./pictures { Grid, Picture }
import ./scenes { Scene }
import ./shapes { Spot }

// A resting picture, and which of its seats each dot is in.
pub type Frame { pub readonly picture: Picture, pub readonly seats: List<Int> }
  claim @seats.size == @picture.dots.size and moves.is_shuffle(@seats)

pub fn Frame.spot(self, dot: Int) -> Spot { @picture.dots[@seats[dot]] }

// The harm that a wrong seat would do: two dots of a resting picture in one place.
pub proof fn dots_rest_apart(frame: Frame, dot: Int, other: Int) {
  require 0 <= dot < other < frame.picture.scene.number
  claim pictures.are_apart(frame.spot(dot), frame.spot(other), frame.picture.radius)
}

fn opening(take picture: Picture) -> Frame {
  seats = List.filled_by(picture.dots.size, dot => dot)
  Frame { picture, seats }
}

fn Frame.followed_by(self, take picture: Picture) -> Frame {
  next_seats = moves.regroup(@picture, picture)
  seats = List.filled_by(next_seats.size, dot => {
    next_seats[if dot < @seats.size { @seats[dot] } else { dot }]
  })

  Frame { picture, seats }
}

// Whether one set of circles can play these frames: they measure in the same units, and each has
// the dots of the one before, and at most one more.
pub spec fn is_dance(frames: [Frame]) -> Bool {
  every at in 1..frames.size {
    frames[at].picture.grid == frames[0].picture.grid
      and 0 <= frames[at].seats.size - frames[at - 1].seats.size <= 1
  }
}

// Returns the frame that a dot joins in. It's in none before that one, and in all that follow.
pub fn entrance(frames: [Frame], dot: Int) -> Int {
  proved require is_dance(frames)
  claim every at, frame in frames { (dot < frame.seats.size) == (at >= result) }

  frames.partition_point(frame => frame.seats.size <= dot)
}

pub fn choreograph(count: [Scene]) -> List<Frame> {
  require count.size > 0
  proved require every at in 1..count.size { scenes.follows(count[at], count[at - 1]) }
  claim result.size == count.size and is_dance(result)
  claim every at in 0..count.size { result[at].picture.scene == count[at] }

  grid = Grid.reaching(count[count.size - 1].number)
  var frames: List<Frame> = [opening(pictures.draw(count[0], grid))]
  for at in 1..count.size {
    invariant every done, frame in frames {
      frame.picture.scene == count[done] and frame.picture.grid == grid
    }

    frames.push(frames[at - 1].followed_by(pictures.draw(count[at], grid)))
  }

  frames
}
