import ./choices
import ./pictures { Grid }
import ./primes
import ./scenes { Scene }

// Returns every group of a scene that has two dots or more, as its first dot and its size.
fn all_groups(scene: Scene) -> List<(Int, Int)> {
  match scene.grouping {
    :sum(pair) => [(0, pair.small), (pair.small, pair.large)]
    :product(factors) => {
      var found = List<(Int, Int)>(), size: Int = scene.number
      for factor in factors {
        found.append(List.filled_by(scene.number / size, index => (index * size, size)))
        size /= factor
      }

      found
    }
  }
}

fn seats_between(from: Scene, to: Scene) -> List<Int> {
  grid = Grid.reaching(max(from.number, to.number))
  regroup(pictures.draw(from, grid), pictures.draw(to, grid))
}

// Counts the old groups of one size that arrive whole in a new group.
fn arrivals(from: Scene, size: Int, seats: [Int], host: (Int, Int)) -> Int {
  all_groups(from).count(group => {
    group.1 == size and seats[group.0..group.0 + size].all(seat => host.0 <= seat < host.0 + host.1)
  })
}

// Checks each move in a count whose old pictures are all products.
fn check_whole_groups(count: [Scene]) {
  for at in 1..count.size {
    (from, to) = (count[at - 1], count[at])
    seats = seats_between(from, to)
    sizes = all_groups(from).map(group => group.1)
    for size in Set.of(sizes) {
      supply = sizes.count(each => each == size)
      for host in all_groups(to) {
        expect arrivals(from, size, seats, host) == min(host.1 / size, supply)
      }
    }
  }
}

test "each new group takes in as many whole old groups as it has room for" {
  check_whole_groups(scenes.count(choices.range(1, 260), false))
}

test "that also holds where the pairing is halved" {
  check_whole_groups(scenes.count(choices.range(1017, 1020), false))
}

type Higher = Int where 260 <= it <= 1500  // The check takes quadratic time.

test "and it holds for moves picked from higher in the count" (number: Higher) {
  set_time_limit(120s)
  check_whole_groups(scenes.count(choices.range(number, number + 1), false))
  check_whole_groups(scenes.count(choices.range(number, number), true))
}

test "an interlude's rings take in as many whole groups as they have room for" {
  for number in 4..=260 by 2 {
    check_whole_groups(scenes.count(choices.range(number, number), true))
  }
}

test "an interlude's rings stay whole if the next number has a group with room" {
  for number in 4..=260 by 2 {
    (from, to) = (scenes.interlude(number) else panic("even"), scenes.factored(number + 1))
    seats = seats_between(from, to)
    for (first, size) in all_groups(from) {
      taken = seats[first..first + size]
      for (_, room) in all_groups(to).filter(host => host.1 >= size) {
        expect taken.all(seat => seat / room == taken[0] / room)
      }
    }
  }
}

// Returns the groups of each depth, from the outside in. A product's whole picture comes first.
fn groups_by_depth(scene: Scene) -> List<List<(Int, Int)>> {
  found = all_groups(scene)
  if scene.grouping is :sum(_) { return [found] }
  found.chunks_by(group => group.1).map(depth => copy depth)
}

// The most groups that fit whole in these rooms. Taking the smallest first is best, since the
// groups of one depth are all of one size, or else there are just two.
fn most_that_fit(sizes: [Int], take rooms: List<Int>) -> Int {
  var fitted = 0
  for size in sizes.sorted() {
    at = rooms.find_where(room => room >= size) else break
    rooms[at] -= size
    fitted += 1
  }

  fitted
}

fn lands_in(taken: [Int], host: (Int, Int)) -> Bool {
  taken.all(seat => host.0 <= seat < host.0 + host.1)
}

// Checks any move against the rule that old groups stay together, from the outside in.
fn check_outside_in(from: Scene, to: Scene) {
  seats = seats_between(from, to)
  screen: List<List<(Int, Int)>> = [[(0, to.number)]]
  nesting = screen + groups_by_depth(to)
  for alike in groups_by_depth(from) {
    whole = alike
      .filter(((first, size)) => first + size <= seats.size)
      .map(((first, size)) => copy seats[first..first + size])
    expect whole.size == most_that_fit(alike.map(group => group.1), [to.number])

    for depth in 1..nesting.size {
      for host in nesting[depth - 1] {
        landed = whole.filter(taken => lands_in(taken, host))
        parts = nesting[depth].filter(part => lands_in([part.0], host))
        expect landed.count(taken => parts.any(part => lands_in(taken, part)))
          == most_that_fit(landed.map(taken => taken.size), parts.map(part => part.1))
      }
    }
  }
}

// Checks the move between two products, and the move from the first one's interlude.
fn check_jump(from: primes.Number, to: primes.Number, group_size: primes.Number = 1) {
  goal = scenes.factored(to, group_size)
  check_outside_in(scenes.factored(from, group_size), goal)
  if scenes.interlude(from) is some(rings) { check_outside_in(rings, goal) }
}

test "old groups stay together from the outside in, between any two numbers up to 64" {
  set_time_limit(120s)
  for from in 1..=64 {
    for to in 1..=64 { check_jump(from, to) }
  }
}

test "and they do in jumps picked from higher numbers" (from: Higher, to: Higher) {
  set_time_limit(120s)
  check_jump(from, to)
}

type Factor = Int where 2 <= it <= 38  // Two of these multiply to no more than a Higher.
type Other = Int where 1 <= it <= 1500

test "and to and from a times table's pictures" (count: Factor, size: Factor, other: Other) {
  set_time_limit(120s)
  multiple = count * size
  check_jump(multiple, other, size)
  check_jump(other, multiple, size)
  if scenes.interlude(multiple) is some(rings) {
    check_outside_in(scenes.factored(multiple, size), rings)
  }
}

test "between two multiples, each of a times table's groups stays whole or leaves whole" {
  set_time_limit(120s)
  for size in 2..=12 {
    for from in 1..=12 {
      for to in 1..=12 {
        seats = seats_between(scenes.factored(from * size, size), scenes.factored(to * size, size))
        for group in seats[..min(from, to) * size].chunks(size) {
          expect group.all(seat => seat / size == group[0] / size)
        }
      }
    }
  }
}

test "from 4 to 8 the old four becomes one half of the eight" {
  four = seats_between(scenes.factored(4), scenes.factored(8))[..4]
  expect lands_in(four, (0, 4)) or lands_in(four, (4, 4))
}

test "from 12 to 8 two groups of four become the halves, and the third leaves" {
  halves = seats_between(scenes.factored(12), scenes.factored(8)).map(seat => seat / 4)
  expect halves == [0, 0, 0, 0, 1, 1, 1, 1]
}

test "a group that joins a ring sits side by side on it" {
  for prime in [5, 13, 37, 61, 97, 211, 257] {
    from = scenes.factored(prime - 1)
    seats = seats_between(from, scenes.factored(prime))
    for (first, size) in all_groups(from) {
      taken = seats[first..first + size]
      expect taken.count(seat => not taken.has((seat + 1) % prime)) == 1
    }
  }
}

test "a ring that has to break up parts into runs of neighbors" {
  seats = seats_between(scenes.factored(23), scenes.factored(24))
  for size in [8, 4, 2] {
    expect seats[..23].chunks_by(seat => seat / size).size == 24 / size
  }
}

// Checks that the dots of each old ring that land in each new group were one run of neighbors.
fn check_runs(from: Scene, to: Scene) {
  seats = seats_between(from, to)
  for (first, size) in groups_by_depth(from).last() else return {
    for hosts in groups_by_depth(to) {
      landings = List.filled_by(size, at => {
        seats.get(first + at).map(seat => hosts.partition_point(host => host.0 <= seat))
      })

      var runs = landings.chunks_by(host => host).map(run => run[0])
      if runs.size > 1 and runs[0] == runs[runs.size - 1] { _ = runs.pop() }  // A ring has no ends.
      expect Set.of(runs).size == runs.size
    }
  }
}

test "no new group takes two separate pieces of a ring of 29" {
  check_runs(scenes.factored(841), scenes.factored(220))
  check_runs(scenes.factored(232, 29), scenes.factored(220, 29))
}

type RingSize = Int where 20 <= it <= 150
type Filled = Int where 200 <= it <= 1200

// Large rings that break up to fill a picture leave the most pieces over.
test "rings part into runs of neighbors, whatever they fill" (least: RingSize, filled: Filled) {
  set_time_limit(120s)
  var size: Int = least
  while primes.prime_factors(size).size > 1 { size += 1 }

  for to in scenes.count(choices.range(filled, filled + 7), true) {
    from = scenes.factored((to.number / size + 1) * size, size)
    check_runs(from, to)
    check_runs(to, from)
  }
}

test "when a prime's ring breaks up, its arcs keep their order around the picture" {
  for prime in [11, 13, 17, 19, 23, 29, 47, 53, 59, 71, 89] {
    count = primes.prime_factors(prime + 1)[0]
    seats = seats_between(scenes.factored(prime), scenes.factored(prime + 1))
    var hosts = seats[..prime].map(seat => seat / ((prime + 1) / count))
    hosts.dedup()
    expect hosts == List.filled_by(count, step => (hosts[0] + step) % count)
  }
}

test "no dot moves if the picture stays the same" {
  for scene in scenes.count(choices.range(1, 100), true) {
    expect seats_between(scene, scene) == List.filled_by(scene.number, seat => seat)
  }
}

const fours_and_pairs = [Level { count: 2, size: 4 }, Level { count: 4, size: 2 }]

expect gather_by_host([0, 4, 2, 5, 1], fours_and_pairs) == [0, 1, 2, 4, 5]
expect gather_by_host([5, 4, 1, 0, 3], fours_and_pairs) == [5, 4, 1, 0, 3]
