// Chooses where each dot goes when one picture turns into the next.
import math { tau }
import vectors { vec2 }
import ./figures { Point }
import ./groups { Group, Level }
import ./pairing
import ./pictures { Picture }
import ./seating

// Returns each dot's seat, which is its position in the new picture's list. The old picture's dots
// come first, in their order, and then any that are new. If there are too many, the last ones get
// no seat, and leave. That breaks one old group of each depth at most.
pub fn regroup(from: Picture, to: Picture) -> List<Int> {
  claim result.size == to.dots.size and seating.is_shuffle(result)
  claim every depth in 0..groups.depth_count(to.scene) {
    seating.keeps_runs(from.scene, to.scene, depth, result)
  }

  claim if from.scene == to.scene {
    every dot, seat in result { seat == dot }
  }

  if from.scene == to.scene { return List.filled_by(to.dots.size, dot => dot) }

  move = seat_groups(from, to)
  seats = mend_scattered_rings(from, to, move.seats) + move.vacant
  seating.check(from, to, seats)
  seats
}

type Move {
  starts: List<Point>,
  goals: List<Point>,
  seats: List<Int>,        // for each old dot that stays
  vacant: List<Int> = [],  // the seats that are left for new dots
}

// Each new group shares the old groups that it was given among its own parts, largest first, and
// only breaks up one that no part has room for. In a product each group's size divides the next
// larger one's, so that order keeps as many groups whole as any could, at every depth at once.
fn seat_groups(from: Picture, to: Picture) -> Move {
  staying = min(from.dots.size, to.dots.size)
  var move = Move { starts: points(from), goals: points(to), seats: List.filled(staying, 0) }
  move.fill(groups.outermost(to.scene), groups.cut_off(groups.outermost(from.scene), staying))
  move
}

// The last pieces of a broken ring fill the gaps that others left, so `seat_groups` can give a new
// group two pieces that weren't neighbors. Here each ring's dots trade seats, so that each new
// group gets one run of them. A ring keeps the seats that it was given, so every whole group stays
// whole.
fn mend_scattered_rings(from: Picture, to: Picture, seats: [Int]) -> List<Int> {
  (rings, levels) = (from.rings(), to.levels())
  List
    .filled_by(seats.size, dot => dot)
    .chunks_by(dot => rings.group_holding(dot))
    .flat_map(ring => gather_by_host(seats[ring[0]..ring[0] + ring.size], levels))
}

// Reorders one ring's seats so that those in each new group stand together, at every depth. Seats
// that already do are left as they are.
fn gather_by_host(seats: [Int], levels: [Level]) -> List<Int> {
  if seats.size <= 2 or levels.is_empty() { return copy seats }
  shares = seats.group_by(seat => levels[0].group_holding(seat)).values()
  shares.flat_map(share => gather_by_host(share, levels[1..]))
}

fn points(picture: Picture) -> List<Point> { picture.dots.map(dot => vec2(F64(dot.x), F64(dot.y))) }

fn center(dots: [Point], members: [Group]) -> Point {
  var total = vec2(0.0, 0.0)
  for group in members {
    for dot in dots[group.first..group.first + group.size] { total = total + dot }
  }

  total.scale(1.0 / F64(members.sum(group => group.size)))
}

// Seats the old groups that are `arriving` in the new groups that are their `hosts`.
fn Move.fill(edit self, hosts: [Group], take arriving: List<Group>) {
  for at, share in @share_out(hosts, arriving) {
    host = hosts[at]
    if share.is_empty() {
      @vacant.append(List.filled_by(host.size, index => host.first + index))
    } else if host.is_ring() {
      @seat_on_ring(host, share)
    } else {
      @fill(host.parts(), share)
    }
  }
}

// Returns the old groups, or the pieces of them, that go to each host.
fn Move.share_out(self, hosts: [Group], take arriving: List<Group>) -> List<List<Group>> {
  // Measuring each side from its own center lets the arrivals keep their formation.
  (start_center, goal_center) = (center(@starts, arriving), center(@goals, hosts))
  host_points = hosts.map(host => center(@goals, [host]) - goal_center)

  var shares = List.filled(hosts.size, List<Group>()), room = hosts.map(host => host.size)
  var waiting = arriving
  while waiting.map(group => group.size).max() is some(size) {
    largest = waiting.filter(group => group.size == size)
    waiting.retain(group => group.size < size)

    var berths = List<Int>()  // This has a host once for each group of this size that it can take.
    for host, free in room { berths.grow_by(free / size, host) }

    // Smaller groups bid for any spare berths, so that the room that's left is near them.
    spare = max(berths.size - largest.size, 0)
    bidders = largest + waiting.sorted_by(group => -group.size).first_items(spare)
    chosen = pairing.assign(
      bidders.map(group => center(@starts, [group]) - start_center),
      berths.map(host => host_points[host]),
    )

    var left_out = List<Group>()
    for at, group in largest {
      if chosen[at] is some(berth) {
        shares[berths[berth]].push(group)
        room[berths[berth]] -= size
      } else {
        left_out.push(group)
      }
    }

    most_room = room.max() else panic("there's a host")
    for group in left_out {
      waiting.append(if group.is_ring() { group.arcs(most_room) } else { group.parts() })
    }
  }

  shares
}

// Seats each old group's dots side by side, with the ring turned so that they travel least.
fn Move.seat_on_ring(edit self, ring: Group, arriving: [Group]) {
  (start_center, goal_center) = (center(@starts, arriving), center(@goals, [ring]))
  queue = clockwise(@starts, arriving, start_center, vec2(0.0, -1.0))

  // This sum points along the average angle from each seat to the dot that's queued for it.
  var drift = vec2(0.0, 0.0)
  for at, dot in queue {
    (start, goal) = (@starts[dot] - start_center, @goals[ring.first + at] - goal_center)
    drift = drift + vec2(goal.dot(start), goal.cross(start))
  }

  turns = drift.y.atan2(drift.x) / tau
  shift = (turns * F64(ring.size)).round().to_int() else panic("an angle is finite")
  for at in 0..ring.size {
    seat = ring.first + (at + shift).floor_mod(ring.size)
    if queue.get(at) is some(dot) { @seats[dot] = seat } else { @vacant.push(seat) }
  }
}

// Lists the groups' dots as they lie around `hub`, without parting any group. The list begins
// opposite the direction `facing`.
fn clockwise(dots: [Point], members: [Group], hub: Point, facing: Point) -> List<Int> {
  var queue = List<Int>()
  bearings = members.map(group => (group, center(dots, [group]) - hub))
  for (group, bearing) in bearings.sorted_by(((_, bearing)) => angle_between(facing, bearing)) {
    if group.size == 1 {
      queue.push(group.first)
    } else {
      // A group that arrives alone is right on the hub, and has no direction of its own.
      queue.append(clockwise(dots, group.parts(), hub, bearing.normalize() else facing))
    }
  }

  queue
}

fn angle_between(a: Point, b: Point) -> F64 { a.cross(b).atan2(a.dot(b)) }
