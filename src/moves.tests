import ./pictures { Grid }
import ./primes
import ./scenes { Scene }

// Returns every group of a scene that has two dots or more, as its first dot and its size.
fn all_groups(scene: Scene) -> List<(Int, Int)> {
  match scene.grouping {
    :sum(pair) => [(0, pair.small), (pair.small, pair.large)]
    :product(factors) => {
      var found = List<(Int, Int)>(), size: Int = scene.number
      for factor in factors {
        found.append(List.filled_by(scene.number / size, index => (index * size, size)))
        size /= factor
      }

      found
    }
  }
}

fn seats_between(from: Scene, to: Scene) -> List<Int> {
  grid = Grid.reaching(to.number)
  regroup(pictures.draw(from, grid), pictures.draw(to, grid))
}

// Counts the old groups of one size that arrive whole in a new group.
fn arrivals(from: Scene, size: Int, seats: [Int], host: (Int, Int)) -> Int {
  all_groups(from).count(group => {
    group.1 == size and seats[group.0..group.0 + size].all(seat => host.0 <= seat < host.0 + host.1)
  })
}

// Checks each move in a count whose old pictures are all products.
fn check_whole_groups(count: [Scene]) {
  for at in 1..count.size {
    (from, to) = (count[at - 1], count[at])
    seats = seats_between(from, to)
    sizes = all_groups(from).map(group => group.1)
    for size in Set.of(sizes) {
      supply = sizes.count(each => each == size)
      for host in all_groups(to) {
        expect arrivals(from, size, seats, host) == min(host.1 / size, supply)
      }
    }
  }
}

test "each new group takes in as many whole old groups as it has room for" {
  check_whole_groups(scenes.count(1, 260, false))
}

test "that also holds where the pairing is halved" {
  check_whole_groups(scenes.count(1017, 1020, false))
}

type Higher = Int where 260 <= it <= 1500  // The check takes quadratic time.

test "and it holds for moves picked from higher in the count" (number: Higher) {
  set_time_limit(120s)
  check_whole_groups(scenes.count(number, number + 1, false))
  check_whole_groups(scenes.count(number, number, true))
}

test "an interlude's rings take in as many whole groups as they have room for" {
  for number in 4..=260 by 2 { check_whole_groups(scenes.count(number, number, true)) }
}

test "an interlude's rings stay whole if the next number has a group with room" {
  for number in 4..=260 by 2 {
    (from, to) = (scenes.interlude(number) else panic("even"), scenes.factored(number + 1))
    seats = seats_between(from, to)
    for (first, size) in all_groups(from) {
      taken = seats[first..first + size]
      for (_, room) in all_groups(to).filter(host => host.1 >= size) {
        expect taken.all(seat => seat / room == taken[0] / room)
      }
    }
  }
}

test "a group that joins a ring sits side by side on it" {
  for prime in [5, 13, 37, 61, 97, 211, 257] {
    from = scenes.factored(prime - 1)
    seats = seats_between(from, scenes.factored(prime))
    for (first, size) in all_groups(from) {
      taken = seats[first..first + size]
      expect taken.count(seat => not taken.has((seat + 1) % prime)) == 1
    }
  }
}

test "a ring that has to break up parts into runs of neighbors" {
  seats = seats_between(scenes.factored(23), scenes.factored(24))
  for size in [8, 4, 2] {
    expect seats[..23].chunks_by(seat => seat / size).size == 24 / size
  }
}

test "when a prime's ring breaks up, its arcs keep their order around the picture" {
  for prime in [11, 13, 17, 19, 23, 29, 47, 53, 59, 71, 89] {
    count = primes.prime_factors(prime + 1)[0]
    seats = seats_between(scenes.factored(prime), scenes.factored(prime + 1))
    var hosts = seats[..prime].map(seat => seat / ((prime + 1) / count))
    hosts.dedup()
    expect hosts == List.filled_by(count, step => (hosts[0] + step) % count)
  }
}

test "no dot moves if the picture stays the same" {
  for scene in scenes.count(1, 100, true) {
    expect seats_between(scene, scene) == List.filled_by(scene.number, seat => seat)
  }
}

expect has_each_once([2, 0, 1])
expect not has_each_once([0, 0, 1]) and not has_each_once([1, 2, 3])
