// Finds the things that are close enough to touch, without comparing every pair.

// An upright rectangle, including its edges.
pub data Bounds { left: Int, top: Int, right: Int, bottom: Int }

pub fn Bounds.meets(self, other: Bounds) -> Bool {
  @top <= other.bottom and other.top <= @bottom and @left <= other.right and other.left <= @right
}

pub fn Bounds.contains(self, other: Bounds) -> Bool {
  @left <= other.left and other.right <= @right and @top <= other.top and other.bottom <= @bottom
}

pub spec fn has_pair(pairs: [(Int, Int)], a: Int, b: Int) -> Bool {
  pairs.has((a, b)) or pairs.has((b, a))
}

// Returns the positions of the rectangles that meet. It sweeps from left to right, so that each is
// only compared with those in a narrow strip.
pub fn meeting_pairs(all: [Bounds]) -> List<(Int, Int)> {
  claim every i in 0..all.size {
    every j in 0..all.size {
      if i != j and all[i].meets(all[j]) { has_pair(result, i, j) }
    }
  }

  order = List.filled_by(all.size, index => index).sorted_by(index => all[index].left)
  sorted = order.map(index => all[index])
  var pairs = List<(Int, Int)>()
  for at, bounds in sorted {
    var next = at + 1
    while next < sorted.size and sorted[next].left <= bounds.right {
      invariant every done in 0..at {
        every later in done + 1..order.size {
          if sorted[done].meets(sorted[later]) { pairs.has((order[done], order[later])) }
        }
      }

      invariant every later in at + 1..next {
        if bounds.meets(sorted[later]) { pairs.has((order[at], order[later])) }
      }

      if bounds.meets(sorted[next]) { pairs.push((order[at], order[next])) }
      next += 1
    }
  }

  pairs
}

test "it finds each pair that meets once, and no others" (drawn: List<(u8, u8, u8, u8)>) {
  all = drawn.map(((left, top, width, height)) => {
    Bounds { left, top, right: Int(left) + width, bottom: Int(top) + height }
  })

  pairs = meeting_pairs(all)
  for i, a in all {
    for j, b in all {
      found = pairs.count(pair => pair == (i, j) or pair == (j, i))
      expect found == if i != j and a.meets(b) { 1 } else { 0 }
    }
  }
}
