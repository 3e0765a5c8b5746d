// Follows each dot through the whole count. Dots are numbered in the order that they join.
import ./moves
import ./pictures { Grid, Picture, Spot }
import ./scenes { Scene }

// A resting picture, and which of its seats each dot is in.
pub type Frame { pub readonly picture: Picture, pub readonly seats: List<Int> }
  claim @seats.size == @picture.dots.size and moves.is_shuffle(@seats)

pub fn Frame.spot(self, dot: Int) -> Spot { @picture.dots[@seats[dot]] }

fn opening(take picture: Picture) -> Frame {
  seats = List.filled_by(picture.dots.size, dot => dot)
  Frame { picture, seats }
}

fn Frame.followed_by(self, take picture: Picture) -> Frame {
  next_seats = moves.regroup(@picture, picture)
  seats = List.filled_by(next_seats.size, dot => {
    next_seats[if dot < @seats.size { @seats[dot] } else { dot }]
  })

  Frame { picture, seats }
}

pub fn choreograph(count: [Scene]) -> List<Frame> {
  require count.size > 0
  claim result.size == count.size
  claim every at in 0..count.size { result[at].picture.scene == count[at] }

  grid = Grid.reaching(count[count.size - 1].number)
  var frames: List<Frame> = [opening(pictures.draw(count[0], grid))]
  for at in 1..count.size {
    frames.push(frames[at - 1].followed_by(pictures.draw(count[at], grid)))
  }

  frames
}
