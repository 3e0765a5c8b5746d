// Why the checks in shapes.stet, which only look at corners, speak for every spot of a shape.
part of shapes

proof fn corners_bound_shape(shape: Shape, bounds: Bounds) {
  require every corner in shape.corners {
    bounds.left + shape.radius <= corner.x <= bounds.right - shape.radius
      and bounds.top + shape.radius <= corner.y <= bounds.bottom - shape.radius
  }

  claim shape.is_inside(bounds)

  prove every spot: Spot {
    if shape.covers(spot) {
      Direction { x: 1, y: 0, length: 1 }.reaches(shape.corners, spot, shape.radius)
        and Direction { x: -1, y: 0, length: 1 }.reaches(shape.corners, spot, shape.radius)
        and Direction { x: 0, y: 1, length: 1 }.reaches(shape.corners, spot, shape.radius)
        and Direction { x: 0, y: -1, length: 1 }.reaches(shape.corners, spot, shape.radius)
    }
  }
}

proof fn gap_parts_shapes(near: Shape, far: Shape, across: Direction) {
  require across.is_valid()
  require every a in near.corners {
    every b in far.corners {
      across.measure(b) - across.measure(a) > (near.radius + far.radius) * across.length
    }
  }

  claim near.is_clear_of(far)

  back = Direction { x: -across.x, y: -across.y, length: across.length }
  prove back.is_valid()
  prove every spot: Spot { not (near.covers(spot) and far.covers(spot)) } by {
    prove not (across.reaches(near.corners, spot, near.radius)
      and back.reaches(far.corners, spot, far.radius))
  }
}

spec fn exact_dot(origin: Spot, a: Spot, b: Spot) -> Int {
  (a.x - origin.x) * (b.x - origin.x) + (a.y - origin.y) * (b.y - origin.y)
}

spec fn exact_cross(origin: Spot, a: Spot, b: Spot) -> Int {
  (a.x - origin.x) * (b.y - origin.y) - (a.y - origin.y) * (b.x - origin.x)
}

proof fn product_grows(a: Int, b: Int, above_a: Int, above_b: Int) {
  require 0 <= a <= above_a, 0 <= b <= above_b
  claim a * b <= above_a * above_b
}

proof fn root_grows(a: Int, b: Int) {
  require b >= 0, a * a <= b * b
  claim a <= b
}

// The Cauchy-Schwarz inequality: a step goes no further in any direction than its own length.
proof fn step_is_bounded(x: Int, y: Int, length: Int, way: Direction) {
  require length >= 0, x * x + y * y <= length * length, way.is_valid()
  claim way.x * x + way.y * y <= length * way.length

  (along, aside) = (way.x * x + way.y * y, way.x * y - way.y * x)
  (step, arrow) = (x * x + y * y, way.x * way.x + way.y * way.y)
  prove along * along + aside * aside == step * arrow
  product_grows(step, arrow, length * length, way.length * way.length)
  root_grows(along, length * way.length)
}

proof fn near_corner(from: Spot, to: Spot, spot: Spot, reach: Int) {
  require reach >= 0, exact_dot(from, spot, spot) <= reach * reach
  claim is_near([from, to], spot, reach)

  prove every way: Direction {
    if way.is_valid() { way.reaches([from, to], spot, reach) }
  } by {
    step_is_bounded(spot.x - from.x, spot.y - from.y, reach, way)
  }
}

// The spot is a short step from a point between the ends, and that's no further out than both.
proof fn near_edge(from: Spot, to: Spot, spot: Spot, reach: Int) {
  require reach >= 0, 0 < exact_dot(from, to, spot) < exact_dot(from, to, to)
  require exact_cross(from, to, spot) * exact_cross(from, to, spot)
    <= reach * reach * exact_dot(from, to, to)
  claim is_near([from, to], spot, reach)

  prove every way: Direction {
    if way.is_valid() { way.reaches([from, to], spot, reach) }
  } by {
    edge_is_bounded(to.x - from.x, to.y - from.y, spot.x - from.x, spot.y - from.y, reach, way)
  }
}

proof fn edge_is_bounded(edge_x: Int, edge_y: Int, x: Int, y: Int, reach: Int, way: Direction) {
  require reach >= 0,
    way.is_valid(),
    0 < edge_x * x + edge_y * y < edge_x * edge_x + edge_y * edge_y
  require (edge_x * y - edge_y * x) * (edge_x * y - edge_y * x)
    <= reach * reach * (edge_x * edge_x + edge_y * edge_y)
  claim way.x * x + way.y * y <= max(0, way.x * edge_x + way.y * edge_y) + reach * way.length

  span = edge_x * edge_x + edge_y * edge_y
  (along, aside) = (edge_x * x + edge_y * y, edge_x * y - edge_y * x)
  (spot, end) = (way.x * x + way.y * y, way.x * edge_x + way.y * edge_y)
  step_is_bounded(-aside * edge_y, aside * edge_x, reach * span, way)
  between_ends(span, along, spot - reach * way.length, end)
}

proof fn between_ends(span: Int, along: Int, value: Int, end: Int) {
  require 0 < along < span, span * value <= along * end
  claim value <= max(0, end)
}

// Whether the edges that end at the first `count` corners all pass clockwise around a spot.
spec fn turns_clockwise(corners: [Spot], spot: Spot, count: Int) -> Bool {
  every at in 0..min(count, corners.size) {
    exact_cross(spot, corners[if at == 0 { corners.size - 1 } else { at - 1 }], corners[at]) > 0
  }
}

proof fn near_inside(corners: [Spot], spot: Spot, reach: Int) {
  require reach >= 0, corners.size > 0, turns_clockwise(corners, spot, corners.size)
  claim is_near(corners, spot, reach)

  prove every way: Direction {
    if way.is_valid() { way.reaches(corners, spot, reach) }
  } by {
    if every corner in corners { way.measure(corner) < way.measure(spot) } {
      never_comes_round(corners, spot, way, corners.size - 1)
    }
  }
}

// Corners that all lie to one side of a spot can't turn clockwise around it back to the first.
proof fn never_comes_round(corners: [Spot], spot: Spot, way: Direction, at: Int) {
  require 1 <= at < corners.size, turns_clockwise(corners, spot, corners.size)
  require every corner in corners { way.measure(corner) < way.measure(spot) }
  claim exact_cross(spot, corners[0], corners[at]) > 0

  if at > 1 {
    never_comes_round(corners, spot, way, at - 1)
    turns_add_up(spot, corners[0], corners[at - 1], corners[at], way)
  }
}

proof fn turns_add_up(spot: Spot, a: Spot, b: Spot, c: Spot, way: Direction) {
  require max(way.measure(a), max(way.measure(b), way.measure(c))) < way.measure(spot)
  require exact_cross(spot, a, b) > 0, exact_cross(spot, b, c) > 0
  claim exact_cross(spot, a, c) > 0

  top = way.measure(spot)
  prove exact_cross(spot, a, c) * (top - way.measure(b))
    == exact_cross(spot, a, b) * (top - way.measure(c))
      + exact_cross(spot, b, c) * (top - way.measure(a))
}

proof fn disc_is_covered(shape: Shape, center: Spot, radius: Int) {
  require radius >= 0, is_near(shape.corners, center, shape.radius - radius)
  claim shape.covers_disc(center, radius)

  prove every spot: Spot {
    if is_within(spot, center, radius) { shape.covers(spot) }
  } by {
    prove every way: Direction {
      if way.is_valid() { way.reaches(shape.corners, spot, shape.radius) }
    } by {
      step_is_bounded(spot.x - center.x, spot.y - center.y, radius, way)
    }
  }
}
