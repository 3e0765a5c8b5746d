// Pairs up two sets of points so that they have little distance to travel.
import graph
import ./figures { Point }

// The exact search takes cubic time, so a problem with more candidate pairs than this is halved.
const exact_limit = 40_000
const highest_cost = 1e9

type Numbered { index: Int, point: Point }

fn by_angle(points: [Point]) -> List<Numbered> {
  List
    .filled_by(points.size, index => Numbered { index, point: points[index] })
    .sorted_by(each => each.point.y.atan2(each.point.x))
}

// Returns the goal for each start. No goal is used twice, and a start is only left without one if
// the goals run out. Both sets should surround the origin.
pub fn assign(starts: [Point], goals: [Point]) -> List<Int?> {
  var chosen = List<Int?>.filled(starts.size, none)
  assign_sector(by_angle(starts), by_angle(goals), edit chosen)
  chosen
}

fn assign_sector(starts: [Numbered], goals: [Numbered], edit chosen: List<Int?>) {
  if starts.size * goals.size > exact_limit {
    assign_sector(starts[..starts.size / 2], goals[..goals.size / 2], edit chosen)
    assign_sector(starts[starts.size / 2..], goals[goals.size / 2..], edit chosen)
    return
  }

  // Squaring the distances favors many short trips over one long one, and keeps neighbors close.
  squares = starts.flat_map(start => goals.map(goal => (goal.point - start.point).length_squared()))
  longest = squares.max() else return
  costs = squares.map(square => u32(cost(square / (longest + 1.0))))
  for row, column in graph.min_cost_assignment(starts.size, goals.size, costs) {
    chosen[starts[row].index] = column.map(at => goals[at].index)
  }
}

fn cost(fraction: F64) -> Int {
  (fraction * highest_cost).to_int() else panic("a point is finite")
}
