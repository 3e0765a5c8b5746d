// Why the checks in shapes.stet, which only look at corners, speak for every spot of a shape.
part of shapes

proof fn corners_bound_shape(shape: Shape, bounds: Bounds) {
  require every corner in shape.corners {
    bounds.left + shape.radius <= corner.x <= bounds.right - shape.radius
      and bounds.top + shape.radius <= corner.y <= bounds.bottom - shape.radius
  }

  claim shape.is_inside(bounds)

  prove every spot: Spot {
    if shape.covers(spot) {
      Direction { x: 1, y: 0, length: 1 }.reaches(shape.corners, spot, shape.radius)
        and Direction { x: -1, y: 0, length: 1 }.reaches(shape.corners, spot, shape.radius)
        and Direction { x: 0, y: 1, length: 1 }.reaches(shape.corners, spot, shape.radius)
        and Direction { x: 0, y: -1, length: 1 }.reaches(shape.corners, spot, shape.radius)
    }
  }
}

proof fn gap_parts_shapes(near: Shape, far: Shape, across: Direction) {
  require across.is_valid()
  require every a in near.corners {
    every b in far.corners {
      across.measure(b) - across.measure(a) > (near.radius + far.radius) * across.length
    }
  }

  claim near.is_clear_of(far)

  back = Direction { x: -across.x, y: -across.y, length: across.length }
  prove back.is_valid()
  prove every spot: Spot { not (near.covers(spot) and far.covers(spot)) } by {
    prove not (across.reaches(near.corners, spot, near.radius)
      and back.reaches(far.corners, spot, far.radius))
  }
}
