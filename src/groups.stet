// The nesting of a picture's dots. A seat is a position in the picture's list of dots, and each
// group has a run of seats. There are two ways to look at it:
// - A `Level` is all the groups at one depth, and says which of them a seat is in.
// - A `Group` is one run of seats, and can be taken apart into the groups inside it.
// The spec functions come first, and define the nesting that both are held to.
import ./primes
import ./scenes { Scene }

// Which group a seat belongs to, among all those at one depth. Depth 0 has the outermost groups.
pub spec fn group_of(scene: Scene, depth: Int, seat: Int) -> Int {
  match scene.grouping {
    :product(factors) => seat / size_at(factors, depth)
    :sum(pair) => if seat < pair.small { 0 } else { 1 }
  }
}

// How many groups there are at one depth.
pub spec fn count_at(scene: Scene, depth: Int) -> Int {
  match scene.grouping {
    :product(factors) => primes.product(factors[..min(max(depth + 1, 0), factors.size)])
    :sum(_) => 2
  }
}

// How many depths have groups of more than one dot. Those are the groups that get outlines.
pub spec fn depth_count(scene: Scene) -> Int {
  match scene.grouping {
    :product(factors) => max(factors.size - 1, 0)
    :sum(_) => 1
  }
}

// Which innermost ring a seat is on. A prime's picture is one ring.
pub spec fn innermost_group_of(scene: Scene, seat: Int) -> Int {
  group_of(scene, depth_count(scene) - 1, seat)
}

// How many dots each group at one depth of a product has. At depth -1 that's all of them.
pub spec fn size_at(factors: [Int], depth: Int) -> Int {
  primes.product(factors[min(max(depth + 1, 0), factors.size)..])
}

// Several groups of one size are the groups of some depth that has outlines.
pub proof fn has_depth_for(scene: Scene, size: primes.Number) {
  require scene.grouping is :product(_), scene.is_ordered_for(size)
  require 1 < size < scene.number, scene.number % size == 0
  claim scene.grouping is :product(factors) and any depth in 0..depth_count(scene) {
    size_at(factors, depth) == size and count_at(scene, depth) * size == scene.number
  }

  :product(factors) = scene.grouping else return
  prove every split in 0..=factors.size {
    if primes.product(factors[split..]) == size {
      0 < split < factors.size
        and size_at(factors, split - 1) == size
        and count_at(scene, split - 1) * size == scene.number
    }
  } by {
    primes.products_multiply(factors[..split], factors[split..])
  }
}

// The groups at one depth, in order. Each has `size` seats, except that the last has all the rest,
// which in an interlude may be more.
pub data Level { count: primes.Number, size: primes.Number }

// At depth -1, a product's whole picture is one group.
pub fn level(scene: Scene, depth: Int) -> Level {
  require depth >= -1
  claim result.count == count_at(scene, depth) and result.is_at(scene, depth)

  match scene.grouping {
    :product(factors) => {
      split = min(depth + 1, factors.size)
      proof primes.products_multiply(factors[..split], factors[split..])
      count = multiply(factors[..split])
      Level { count, size: scene.number / count }
    }
    :sum(pair) => Level { count: 2, size: pair.small }
  }
}

fn multiply(factors: [Int]) -> Int {
  claim result == primes.product(factors)

  [first, ..] = factors else return 1
  first * multiply(factors[1..])
}

pub fn Level.group_holding(self, seat: Int) -> Int { min(seat / @size, @count - 1) }

// Whether a level puts each of a scene's seats in its own group at one depth.
pub spec fn Level.is_at(self, scene: Scene, depth: Int) -> Bool {
  every seat in 0..scene.number { @group_holding(seat) == group_of(scene, depth, seat) }
}

pub data Group {
  first: Int,
  size: Int,
  inner_sizes: List<Int> = [],  // of the groups inside it, largest first. A plain ring has none.
}

pub spec fn Group.has(self, seat: Int) -> Bool { @first <= seat < @first + @size }

// Whether a run is one of a product's groups, with all the nesting that's inside it.
pub spec fn Group.is_at(self, factors: [Int], depth: Int, index: Int) -> Bool {
  @size == size_at(factors, depth)
    and @first == index * @size
    and @inner_sizes.size == max(factors.size - depth - 2, 0)
    and every at, size in @inner_sizes { size == size_at(factors, depth + 1 + at) }
}

// Returns the whole of a product, or an interlude's two rings.
pub fn outermost(scene: Scene) -> List<Group> {
  claim if scene.grouping is :product(factors) {
    result.size == 1 and result[0].is_at(factors, -1, 0)
  }

  claim if scene.grouping is :sum(_) {
    result.size == 2 and every index, ring in result {
      ring.is_ring() and every seat: Int {
        ring.has(seat) == (0 <= seat < scene.number and group_of(scene, 0, seat) == index)
      }
    }
  }

  match scene.grouping {
    :product(factors) => [Group { first: 0, size: scene.number, inner_sizes: inner_sizes(factors) }]
    :sum(pair) => [
      Group { first: 0, size: pair.small },
      Group { first: pair.small, size: pair.large },
    ]
  }
}

fn inner_sizes(factors: [Int]) -> List<Int> {
  claim result.size == max(factors.size - 1, 0)
  claim every depth, size in result { size == size_at(factors, depth) }

  var sizes = List<Int>(), size = 1
  for depth in reverse 1..factors.size {
    invariant size == size_at(factors, depth - 1) and sizes.size == max(factors.size - depth, 0)
    invariant every at, inner in sizes { inner == size_at(factors, depth - 1 + at) }

    size *= factors[depth]
    sizes.insert(0, size)
  }

  sizes
}

pub fn Group.is_ring(self) -> Bool { @inner_sizes.is_empty() }

// Returns the groups one level down, which for a ring are its single dots.
pub fn Group.parts(self) -> List<Group> {
  claim if @size % @part_size() == 0 { result.size * @part_size() == @size }
  claim every at, part in result { part.is_part(self, at) }

  [size, ..] = @inner_sizes else return @arcs(1)
  List.filled_by(@size / size, index => {
    Group { first: @first + index * size, size, inner_sizes: copy @inner_sizes[1..] }
  })
}

// Whether a run is the one at a position among a group's equal parts.
pub spec fn Group.is_part(self, group: Group, at: Int) -> Bool {
  @size == group.part_size()
    and @first == group.first + at * @size
    and @inner_sizes == group.inner_sizes[min(1, group.inner_sizes.size)..]
}

pub spec fn Group.part_size(self) -> Int { @inner_sizes.first() else 1 }

// A group's parts are the groups one depth further in, and there are as many as that depth's
// factor. So, starting from `outermost`, every run that a move walks down to is one of the scene's
// groups.
pub proof fn parts_are_groups(
  factors: [Int],
  group: Group,
  depth: Int,
  index: Int,
  part: Group,
  at: Int,
) {
  require every factor in factors { factor >= 2 }
  require -1 <= depth < factors.size - 1
  require group.is_at(factors, depth, index), part.is_part(group, at)
  claim group.size == factors[depth + 1] * part.size
  claim part.is_at(factors, depth + 1, index * factors[depth + 1] + at)
}

pub proof fn runs_are_groups(scene: Scene, run: Group, depth: Int, index: Int, seat: Int) {
  require scene.grouping is :product(factors) and run.is_at(factors, depth, index)
  require 0 <= seat < scene.number
  claim run.has(seat) == (group_of(scene, depth, seat) == index)
}

// Cuts a ring into runs of neighbors. Only the last can be shorter than `size`.
pub fn Group.arcs(self, size: Int) -> List<Group> {
  require size > 0
  claim every arc in result { arc.is_ring() and 1 <= arc.size <= size }
  claim every at, arc in result {
    every seat: Int {
      arc.has(seat) == (@has(seat) and (seat - @first) / size == at)
    }
  }

  claim result.size * size >= @size

  List.filled_by(@size.ceil_div(size), index => {
    Group { first: @first + index * size, size: min(size, @size - index * size) }
  })
}

// Returns what's left of some groups without the seats from `end` on: the largest groups that are
// still whole, and an arc of any ring that's cut.
pub fn cut_off(members: [Group], end: Int) -> List<Group> {
  var left = List<Group>()
  for group in members {
    room = end - group.first
    if room >= group.size {
      left.push(group)
    } else if room > 0 and group.is_ring() {
      left.push(Group { first: group.first, size: room })
    } else if room > 0 {
      left.append(cut_off(group.parts(), end))
    }
  }

  left
}
