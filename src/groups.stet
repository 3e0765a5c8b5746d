// The nesting of a picture's dots, as runs of their positions in the picture's list.
import ./scenes { Scene }

pub data Group {
  first: Int,
  size: Int,
  inner_sizes: List<Int> = [],  // of the groups inside it, largest first. A plain ring has none.
}

// Returns the whole of a product, or an interlude's two rings.
pub fn outermost(scene: Scene) -> List<Group> {
  match scene.grouping {
    :product(factors) => [Group { first: 0, size: scene.number, inner_sizes: inner_sizes(factors) }]
    :sum(pair) => [
      Group { first: 0, size: pair.small },
      Group { first: pair.small, size: pair.large },
    ]
  }
}

fn inner_sizes(factors: [Int]) -> List<Int> {
  var sizes = List<Int>(), size = 1
  for depth in reverse 1..factors.size {
    size *= factors[depth]
    sizes.insert(0, size)
  }

  sizes
}

pub fn Group.is_ring(self) -> Bool { @inner_sizes.is_empty() }

// Returns the groups one level down, which for a ring are its single dots.
pub fn Group.parts(self) -> List<Group> {
  [size, ..] = @inner_sizes else return @arcs(1)
  List.filled_by(@size / size, index => {
    Group { first: @first + index * size, size, inner_sizes: copy @inner_sizes[1..] }
  })
}

// Cuts a ring into runs of neighbors. Only the last can be shorter than `size`.
pub fn Group.arcs(self, size: Int) -> List<Group> {
  require size > 0

  List.filled_by(@size.ceil_div(size), index => {
    Group { first: @first + index * size, size: min(size, @size - index * size) }
  })
}
