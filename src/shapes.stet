// Exact geometry for outlines. Products of two lengths are i128s, since a large count has a fine
// grid.
import ./sweep { Bounds }

part proofs/shapes

pub data Spot { x: Int, y: Int }

// A group's outline: all the points within `radius` of a convex polygon, a line or a single spot.
pub data Shape { corners: List<Spot>, radius: Int }

// An arrow, with its length rounded up by any amount. That keeps square roots out of the claims,
// and loses nothing, since a longer arrow can always be rounded more finely.
pub spec data Direction { x: Int, y: Int, length: Int }

pub spec fn Direction.is_valid(self) -> Bool {
  @length >= 0 and @x * @x + @y * @y <= @length * @length
}

// How far along the arrow a spot is, times the arrow's length.
pub spec fn Direction.measure(self, spot: Spot) -> Int { @x * spot.x + @y * spot.y }

// Whether a spot is at most `reach` beyond one of the corners, in this direction.
pub spec fn Direction.reaches(self, corners: [Spot], spot: Spot, reach: Int) -> Bool {
  any corner in corners { @measure(spot) <= @measure(corner) + reach * @length }
}

// A spot is within `reach` of a convex polygon if it sticks out no further in any direction.
pub spec fn is_near(corners: [Spot], spot: Spot, reach: Int) -> Bool {
  every direction: Direction {
    if direction.is_valid() { direction.reaches(corners, spot, reach) }
  }
}

pub spec fn Shape.covers(self, spot: Spot) -> Bool { is_near(@corners, spot, @radius) }

pub spec fn Shape.is_clear_of(self, other: Shape) -> Bool {
  every spot: Spot { not (@covers(spot) and other.covers(spot)) }
}

pub spec fn Shape.covers_disc(self, center: Spot, radius: Int) -> Bool {
  every spot: Spot {
    if is_within(spot, center, radius) { @covers(spot) }
  }
}

pub spec fn is_within(a: Spot, b: Spot, reach: Int) -> Bool {
  (a.x - b.x) * (a.x - b.x) + (a.y - b.y) * (a.y - b.y) <= reach * reach
}

pub spec fn Shape.covers_shape(self, inner: Shape) -> Bool {
  every spot: Spot {
    if inner.covers(spot) { @covers(spot) }
  }
}

pub spec fn Shape.is_inside(self, bounds: Bounds) -> Bool {
  every spot: Spot {
    if @covers(spot) {
      bounds.left <= spot.x <= bounds.right and bounds.top <= spot.y <= bounds.bottom
    }
  }
}

pub fn Shape.bounds(self) -> Bounds {
  claim @is_inside(result)

  var low = @corners[0], high = @corners[0]
  for corner in @corners {
    low = Spot { x: min(low.x, corner.x), y: min(low.y, corner.y) }
    high = Spot { x: max(high.x, corner.x), y: max(high.y, corner.y) }
  }

  bounds = Bounds {
    left: low.x - @radius,
    top: low.y - @radius,
    right: high.x + @radius,
    bottom: high.y + @radius,
  }

  proof corners_bound_shape(self, bounds)
  bounds
}

fn Shape.center(self) -> Spot {
  Spot {
    x: @corners.sum(corner => corner.x) / @corners.size,
    y: @corners.sum(corner => corner.y) / @corners.size,
  }
}

// Looks for a straight gap that's square to the line between the centers. Not all shapes that are
// apart have one there, but the groups of a figure do.
fn has_gap(near: Shape, far: Shape) -> Bool {
  claim if result { near.is_clear_of(far) }

  (from, to) = (near.center(), far.center())
  (x, y) = (to.x - from.x, to.y - from.y)
  length = i128(F64(x).hypot(F64(y)).to_int(0, Int.max_value()) else panic("it's finite")) + 1
  if i128(x) * x + i128(y) * y > length * length { return false }

  needed = length * (near.radius + far.radius)
  is_clear = near.corners.all(a => {
    far.corners.all(b => i128(x) * (b.x - a.x) + i128(y) * (b.y - a.y) > needed)
  })

  if is_clear {
    proof gap_parts_shapes(near, far, Direction { x, y, length })
  }

  is_clear
}

pub spec fn are_all_clear(shapes: [Shape]) -> Bool {
  every i in 0..shapes.size {
    every j in 0..shapes.size { i == j or shapes[i].is_clear_of(shapes[j]) }
  }
}

pub fn have_gaps(shapes: [Shape]) -> Bool {
  claim if result { are_all_clear(shapes) }

  bounds = shapes.map(shape => shape.bounds())
  sweep.meeting_pairs(bounds).all(((i, j)) => has_gap(shapes[i], shapes[j]))
}

// These are the dot and cross products of the arrows from `origin` to `a` and to `b`.
fn dot(origin: Spot, a: Spot, b: Spot) -> i128 {
  claim result == exact_dot(origin, a, b)

  i128(a.x - origin.x) * (b.x - origin.x) + i128(a.y - origin.y) * (b.y - origin.y)
}

fn cross(origin: Spot, a: Spot, b: Spot) -> i128 {
  claim result == exact_cross(origin, a, b)

  i128(a.x - origin.x) * (b.y - origin.y) - i128(a.y - origin.y) * (b.x - origin.x)
}

// Whether a spot is within `reach` of an edge's start, or of a point square across on the edge.
fn is_beside(from: Spot, to: Spot, spot: Spot, reach: Int) -> Bool {
  require reach >= 0
  claim if result { is_near([from, to], spot, reach) }

  limit = i128(reach) * reach
  if dot(from, spot, spot) <= limit {
    proof near_corner(from, to, spot, reach)
    return true
  }

  (span, along, aside) = (dot(from, to, to), dot(from, to, spot), cross(from, to, spot))

  // A far spot is ruled out first, since its `aside` could be too large to square.
  if aside.abs() > i128(reach) * ((to.x - from.x).abs() + (to.y - from.y).abs()) { return false }
  if 0 < along < span and aside * aside <= limit * span {
    proof near_edge(from, to, spot, reach)
    return true
  }

  false
}

// The corners have to go clockwise on the screen, as a figure's do, or the inside isn't found.
fn comes_near(corners: [Spot], spot: Spot, reach: Int) -> Bool {
  claim if result { is_near(corners, spot, reach) }

  if reach < 0 { return false }

  var is_surrounded = corners.size > 0
  for at, to in corners {
    // A spot is inside if every edge goes clockwise around it.
    invariant if is_surrounded { corners.size > 0 and turns_clockwise(corners, spot, at) }

    from = corners[if at == 0 { corners.size - 1 } else { at - 1 }]
    if is_beside(from, to, spot, reach) { return true }

    if cross(spot, from, to) <= 0 { is_surrounded = false }
  }

  if is_surrounded {
    proof near_inside(corners, spot, reach)
  }

  is_surrounded
}

pub fn Shape.holds_disc(self, center: Spot, radius: Int) -> Bool {
  require radius >= 0
  claim if result { @covers_disc(center, radius) } by { disc_is_covered(self, center, radius) }

  comes_near(@corners, center, @radius - radius)
}

pub fn Shape.holds(self, inner: Shape) -> Bool {
  claim if result { @covers_shape(inner) }

  reach = @radius - inner.radius
  inner.corners.all(corner => comes_near(@corners, corner, reach))
}
