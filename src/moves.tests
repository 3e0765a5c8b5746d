// The model of groups comes first, then a check for each rule, and then the tests, rule by rule.
import ./choices
import ./pictures { Grid }
import ./primes
import ./scenes { Scene }

// One group's run of seats. This model shares no code with src/groups.stet, so that one slip can't
// be in both.
data Span { first: Int, size: Int }

fn Span.end(self) -> Int { @first + @size }

fn Span.has(self, seat: Int) -> Bool { @first <= seat < @end() }

// Whether an old group arrives whole in a new one, in a move that gives the dots these seats.
fn Span.lands_in(self, host: Span, seats: [Int]) -> Bool {
  @end() <= seats.size and seats[@first..@end()].all(seat => host.has(seat))
}

// Returns every group of a scene that has two dots or more.
fn all_groups(scene: Scene) -> List<Span> {
  match scene.grouping {
    :sum(pair) => [
      Span { first: 0, size: pair.small },
      Span { first: pair.small, size: pair.large },
    ]
    :product(factors) => {
      var found = List<Span>(), size: Int = scene.number
      for factor in factors {
        found.append(List.filled_by(scene.number / size, at => Span { first: at * size, size }))
        size /= factor
      }

      found
    }
  }
}

// Returns the groups of each depth, from the outside in. A product's whole picture comes first.
fn groups_by_depth(scene: Scene) -> List<List<Span>> {
  found = all_groups(scene)
  if scene.grouping is :sum(_) { return [found] }
  found.chunks_by(group => group.size).map(depth => copy depth)
}

// The most groups that fit whole in these hosts. Taking the smallest first is best, since the
// groups of one depth are all of one size, or else there are just two.
fn most_that_fit(alike: [Span], hosts: [Span]) -> Int {
  var rooms = hosts.map(host => host.size), fitted = 0
  for size in alike.map(group => group.size).sorted() {
    at = rooms.find_where(room => room >= size) else break
    rooms[at] -= size
    fitted += 1
  }

  fitted
}

fn seats_between(from: Scene, to: Scene) -> List<Int> {
  grid = Grid.reaching(max(from.number, to.number))
  regroup(pictures.draw(from, grid), pictures.draw(to, grid))
}

// Checks any move against the rule that old groups stay together, from the outside in.
fn check_outside_in(from: Scene, to: Scene) {
  seats = seats_between(from, to)
  screen = Span { first: 0, size: to.number }
  nesting = List.filled(1, List.filled(1, screen)) + groups_by_depth(to)
  for alike in groups_by_depth(from) {
    expect alike.count(group => group.lands_in(screen, seats)) == most_that_fit(alike, [screen])

    for depth in 1..nesting.size {
      for host in nesting[depth - 1] {
        landed = alike.filter(group => group.lands_in(host, seats))
        parts = nesting[depth].filter(part => host.has(part.first))
        expect landed.count(group => parts.any(part => group.lands_in(part, seats)))
          == most_that_fit(landed, parts)
      }
    }
  }
}

// Checks the move between two products, and the move from the first one's interlude.
fn check_jump(from: primes.Number, to: primes.Number, group_size: primes.Number = 1) {
  goal = scenes.factored(to, group_size)
  check_outside_in(scenes.factored(from, group_size), goal)
  if scenes.interlude(from) is some(rings) { check_outside_in(rings, goal) }
}

// Checks that every new group is as full of whole old groups as it can be, in a count whose old
// pictures are all products. That's too much to ask of a jump: from 4 to 8, one half gets no pair.
// So only `check_outside_in` can check those, but it judges each depth by where the program put the
// groups at the one above, and trusts `most_that_fit`. This needs neither, so it's a second opinion
// on the commonest moves: up by one, and into an interlude.
fn check_whole_groups(count: [Scene]) {
  for at in 1..count.size {
    (from, to) = (count[at - 1], count[at])
    seats = seats_between(from, to)
    for size, supply in all_groups(from).group_by(group => group.size) {
      for host in all_groups(to) {
        expect supply.count(group => group.lands_in(host, seats))
          == min(host.size / size, supply.size)
      }
    }
  }
}

// Checks that the dots of each old ring that land in each new group were one run of neighbors.
fn check_runs(from: Scene, to: Scene) {
  seats = seats_between(from, to)
  for ring in groups_by_depth(from).last() else return {
    for hosts in groups_by_depth(to) {
      landings = List.filled_by(ring.size, at => {
        seats.get(ring.first + at).map(seat => hosts.partition_point(host => host.first <= seat))
      })

      var runs = landings.chunks_by(host => host).map(run => run[0])
      if runs.size > 1 and runs[0] == runs[runs.size - 1] { _ = runs.pop() }  // A ring has no ends.
      expect Set.of(runs).size == runs.size
    }
  }
}

// These bound the numbers that tests pick, since the checks take quadratic time.
type Higher = Int where 260 <= it <= 1500
type Other = Int where 1 <= it <= 1500
type Factor = Int where 2 <= it <= 38  // Two of these multiply to no more than a Higher.
type RingSize = Int where 20 <= it <= 150
type Filled = Int where 200 <= it <= 1200

// Old groups stay together in a count by ones.

test "counting to 260, each new group takes in as many whole old groups as it has room for" {
  check_whole_groups(scenes.count(choices.range(1, 260), false))
}

test "new groups fill with whole old ones even in moves so large that the pairing is halved" {
  check_whole_groups(scenes.count(choices.range(1017, 1020), false))
}

test "new groups fill with whole old ones in the moves out of a higher number" (number: Higher) {
  set_time_limit(120s)
  check_whole_groups(scenes.count(choices.range(number, number + 1), false))
  check_whole_groups(scenes.count(choices.range(number, number), true))
}

test "an interlude's rings take in as many whole groups as they have room for" {
  for number in 4..=260 by 2 {
    check_whole_groups(scenes.count(choices.range(number, number), true))
  }
}

test "an interlude's rings stay whole if the next number has a group with room" {
  for number in 4..=260 by 2 {
    (from, to) = (scenes.interlude(number) else panic("even"), scenes.factored(number + 1))
    seats = seats_between(from, to)
    for ring in all_groups(from) {
      taken = seats[ring.first..ring.end()]
      for host in all_groups(to).filter(host => host.size >= ring.size) {
        expect taken.all(seat => seat / host.size == taken[0] / host.size)
      }
    }
  }
}

// Old groups stay together in a jump.

test "from 4 to 8 the old four becomes one half of the eight" {
  (four, seats) =
    (Span { first: 0, size: 4 }, seats_between(scenes.factored(4), scenes.factored(8)))
  expect [0, 4].any(first => four.lands_in(Span { first, size: 4 }, seats))
}

test "from 12 to 8 two groups of four become the halves, and the third leaves" {
  halves = seats_between(scenes.factored(12), scenes.factored(8)).map(seat => seat / 4)
  expect halves == [0, 0, 0, 0, 1, 1, 1, 1]
}

test "old groups stay together from the outside in, between any two numbers up to 64" {
  set_time_limit(120s)
  for from in 1..=64 {
    for to in 1..=64 { check_jump(from, to) }
  }
}

test "old groups stay together from the outside in, between higher numbers" (
  from: Higher,
  to: Higher,
) {
  set_time_limit(120s)
  check_jump(from, to)
}

test "old groups stay together from the outside in, to and from a times table's pictures" (
  count: Factor,
  size: Factor,
  other: Other,
) {
  set_time_limit(120s)
  multiple = count * size
  check_jump(multiple, other, size)
  check_jump(other, multiple, size)
  if scenes.interlude(multiple) is some(rings) {
    check_outside_in(scenes.factored(multiple, size), rings)
  }
}

test "between two multiples, each of a times table's groups stays whole or leaves whole" {
  set_time_limit(120s)
  for size in 2..=12 {
    for from in 1..=12 {
      for to in 1..=12 {
        seats = seats_between(scenes.factored(from * size, size), scenes.factored(to * size, size))
        for group in seats[..min(from, to) * size].chunks(size) {
          expect group.all(seat => seat / size == group[0] / size)
        }
      }
    }
  }
}

// Neighbors stay neighbors.

test "a group that joins a ring sits side by side on it" {
  for prime in [5, 13, 37, 61, 97, 211, 257] {
    from = scenes.factored(prime - 1)
    seats = seats_between(from, scenes.factored(prime))
    for group in all_groups(from) {
      taken = seats[group.first..group.end()]
      expect taken.count(seat => not taken.has((seat + 1) % prime)) == 1
    }
  }
}

test "a ring that has to break up parts into runs of neighbors" {
  seats = seats_between(scenes.factored(23), scenes.factored(24))
  for size in [8, 4, 2] {
    expect seats[..23].chunks_by(seat => seat / size).size == 24 / size
  }
}

test "no new group takes two separate pieces of a ring of 29" {
  check_runs(scenes.factored(841), scenes.factored(220))
  check_runs(scenes.factored(232, 29), scenes.factored(220, 29))
}

// Large rings that break up to fill a picture leave the most pieces over.
test "rings part into runs of neighbors, whatever they fill" (least: RingSize, filled: Filled) {
  set_time_limit(120s)
  var size: Int = least
  while primes.prime_factors(size).size > 1 { size += 1 }

  for to in scenes.count(choices.range(filled, filled + 7), true) {
    from = scenes.factored((to.number / size + 1) * size, size)
    check_runs(from, to)
    check_runs(to, from)
  }
}

test "when a prime's ring breaks up, its arcs keep their order around the picture" {
  for prime in [11, 13, 17, 19, 23, 29, 47, 53, 59, 71, 89] {
    count = primes.prime_factors(prime + 1)[0]
    seats = seats_between(scenes.factored(prime), scenes.factored(prime + 1))
    var hosts = seats[..prime].map(seat => seat / ((prime + 1) / count))
    hosts.dedup()
    expect hosts == List.filled_by(count, step => (hosts[0] + step) % count)
  }
}

test "mending a ring gathers each new group's seats, and leaves gathered ones as they are" {
  fours_and_pairs = [Level { count: 2, size: 4 }, Level { count: 4, size: 2 }]
  expect gather_by_host([0, 4, 2, 5, 1], fours_and_pairs) == [0, 1, 2, 4, 5]
  expect gather_by_host([5, 4, 1, 0, 3], fours_and_pairs) == [5, 4, 1, 0, 3]
}

// Nothing moves without need.

test "no dot moves if the picture stays the same" {
  for scene in scenes.count(choices.range(1, 100), true) {
    expect seats_between(scene, scene) == List.filled_by(scene.number, seat => seat)
  }
}
