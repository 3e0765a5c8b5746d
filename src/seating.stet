// The rules that every move's seats have to keep, and the check that they do. src/moves.stet can
// then choose seats in any way that it likes, with no proof of its own.
import ./groups
import ./pictures { Picture }
import ./scenes { Scene }

// Whether a list holds each of the numbers below its size once.
pub spec fn is_shuffle(seats: [Int]) -> Bool {
  every i in 0..seats.size {
    0 <= seats[i] < seats.size and every j in 0..i { seats[i] != seats[j] }
  }
}

// Whether the dots of one old ring that land in one new group were a run of neighbors: if two of
// them land there, so does every dot between.
pub spec fn keeps_runs(from: Scene, to: Scene, depth: Int, seats: [Int]) -> Bool {
  every last in 0..min(from.number, seats.size) {
    every first in 0..last {
      host = groups.group_of(to, depth, seats[first])
      if groups.innermost_group_of(from, first) == groups.innermost_group_of(from, last)
          and groups.group_of(to, depth, seats[last]) == host {
        every between in first..last { groups.group_of(to, depth, seats[between]) == host }
      }
    }
  }
}

// Stops the program if a move breaks either rule.
pub fn check(from: Picture, to: Picture, seats: [Int]) {
  claim seats.size == to.dots.size and is_shuffle(seats)
  claim every depth in 0..groups.depth_count(to.scene) {
    keeps_runs(from.scene, to.scene, depth, seats)
  }

  if seats.size != to.dots.size or not has_each_once(seats) {
    panic("each seat should get one dot")
  }

  if scatters_a_ring(from, to, seats) { panic("a ring should part into runs of neighbors") }
}

fn has_each_once(seats: [Int]) -> Bool {
  claim if result { is_shuffle(seats) }

  var is_taken = List.filled(seats.size, false)
  for seat in seats {
    if not (0 <= seat < seats.size) or is_taken[seat] { return false }
    is_taken[seat] = true
  }

  true
}

fn scatters_a_ring(from: Picture, to: Picture, seats: [Int]) -> Bool {
  proved require every seat in seats { 0 <= seat < to.dots.size }
  claim result or every depth in 0..groups.depth_count(to.scene) {
    keeps_runs(from.scene, to.scene, depth, seats)
  }

  (rings, staying) = (from.rings(), min(from.dots.size, seats.size))
  for hosts in to.levels() {
    trips =
      List.filled_by(staying, dot => (rings.group_holding(dot), hosts.group_holding(seats[dot])))
    if not are_alike_together(trips) { return true }
  }

  false
}

// Whether the items that are alike all stand together.
fn are_alike_together(items: [(Int, Int)]) -> Bool {
  claim if result {
    every last in 0..items.size {
      every first in 0..last {
        if items[first] == items[last] {
          every between in first..last { items[between] == items[first] }
        }
      }
    }
  }

  var seen = Set<(Int, Int)>()
  for at, item in items {
    if at > 0 and item == items[at - 1] { continue }
    if seen.has(item) { return false }
    seen.add(item)
  }

  true
}
