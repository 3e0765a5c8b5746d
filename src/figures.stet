// Arranges dots in nested rings. Lengths are in dot radii, and y grows downward.
import math { pi, tau }
import vectors { Vec2, vec2 }
import ./groups
import ./primes { PrimePair }
import ./scenes { Scene }

pub type Point = Vec2<F64>

// All the points within `radius` of a rectangle, which may have no width or height. So a ring's
// outline can be a circle while a pair's is a capsule, and powers of two pack into a grid.
pub data Outline { corners: [Point; 4], radius: F64 }

pub data Figure {
  dots: List<Point>,            // each group's dots are consecutive
  layers: List<List<Outline>>,  // the outlines of the groups at each depth, outermost first
  outline: Outline,             // around everything, upright and centered on the origin
}

fn upright_outline(half_width: F64, half_height: F64, radius: F64) -> Outline {
  corners = [
    vec2(half_width, half_height),
    vec2(-half_width, half_height),
    vec2(-half_width, -half_height),
    vec2(half_width, -half_height),
  ]
  Outline { corners, radius }
}

// Returns half the width and half the height of the rectangle inside the figure's outline.
fn Figure.core(self) -> Point { @outline.corners[0] }

// Both of these grow with the figure, so that an outer group stands further from its neighbors
// than an inner one does, and the nesting shows even without the outlines.
fn Figure.spacing(self) -> F64 { 0.1 + 0.07 * @outline.radius }
fn Figure.padding(self) -> F64 { 0.34 + 0.03 * @outline.radius }

// Turns a point about the origin by the angle of `turn`, and then shifts it.
fn moved(point: Point, turn: Point, shift: Point) -> Point { point.rotate(turn) + shift }

fn Outline.moved(self, turn: Point, shift: Point) -> Outline {
  var corners = @corners
  for edit corner in corners { corner = moved(corner, turn, shift) }
  Outline { corners, radius: @radius }
}

spec fn Figure.outlines_at(self, depth: Int) -> Int {
  if 0 <= depth < @layers.size { @layers[depth].size } else { 0 }
}

// These give the layers and the outlines that a figure brings when it's a group in a larger one.
spec fn Figure.layers_brought(self) -> Int {
  if @dots.size == 1 { 0 } else { @layers.size + 1 }
}

spec fn Figure.outlines_brought(self, depth: Int) -> Int {
  if @dots.size == 1 { 0 } else if depth == 0 { 1 } else { @outlines_at(depth - 1) }
}

spec fn Figure.has_outlines_of(self, count: Int, part: Figure) -> Bool {
  @layers.size == (if count == 0 { 0 } else { part.layers_brought() })
    and every depth in 0..@layers.size {
      @layers[depth].size == count * part.outlines_brought(depth)
    }
}

fn Figure.add_group(edit self, group: Figure, turn: Point, shift: Point) {
  claim @dots.size == (old @dots).size + group.dots.size
  claim @layers.size == max((old @layers).size, group.layers_brought())
  claim every depth in 0..@layers.size {
    @layers[depth].size == (old self).outlines_at(depth) + group.outlines_brought(depth)
  }

  @dots.append(group.dots.map(dot => moved(dot, turn, shift)))
  if group.dots.size == 1 { return }  // A lone dot needs no outline.

  @layers.grow_to(group.layers.size + 1, [])
  @layers[0].push(group.outline.moved(turn, shift))
  for depth, layer in group.layers {
    @layers[depth + 1].append(layer.map(outline => outline.moved(turn, shift)))
  }
}

fn empty(outline: Outline) -> Figure { Figure { dots: [], layers: [], outline } }

fn one_dot() -> Figure {
  Figure { dots: [vec2(0.0, 0.0)], layers: [], outline: upright_outline(0.0, 0.0, 1.0) }
}

// Stacks two copies, each turned on its side, so that nested pairs alternate in direction.
fn pair_of(part: Figure) -> Figure {
  claim result.dots.size == 2 * part.dots.size and result.has_outlines_of(2, part)

  core = part.core()
  offset = core.x + part.outline.radius + part.spacing()
  var pair = empty(upright_outline(core.y, offset + core.x, part.outline.radius + part.padding()))
  pair.add_group(part, vec2(0.0, 1.0), vec2(0.0, -offset))
  pair.add_group(part, vec2(0.0, -1.0), vec2(0.0, offset))
  pair
}

// Sets copies around a circle, clockwise from the top, each pointing outward. The circle is just
// large enough for each copy to stay inside its own slice.
fn ring_of(count: Int, part: Figure) -> Figure {
  require count >= 2
  claim result.dots.size == count * part.dots.size and result.has_outlines_of(count, part)

  if count == 2 { return pair_of(part) }

  core = part.core()
  half_slice = pi / F64(count)
  half_width = core.x * half_slice.cos() + part.outline.radius + part.spacing()
  distance = core.y + half_width / half_slice.sin()
  reach = core.x.hypot(distance + core.y) + part.outline.radius

  var ring = empty(upright_outline(0.0, 0.0, reach + part.padding()))
  for index in 0..count {
    invariant ring.has_outlines_of(index, part)

    angle = tau * F64(index) / F64(count)
    turn = vec2(angle.cos(), angle.sin())
    ring.add_group(part, turn, vec2(0.0, -distance).rotate(turn))
  }

  ring
}

fn nested_rings(factors: [Int]) -> Figure {
  proved require every factor in factors { factor >= 2 }
  claim result.dots.size == primes.product(factors)
  claim (result.dots.size == 1) == factors.is_empty()
  claim result.layers.size == max(factors.size - 1, 0)
  claim every depth, layer in result.layers { layer.size == primes.product(factors[..depth + 1]) }

  [outermost, ..] = factors else return one_dot()
  ring_of(outermost, nested_rings(factors[1..]))
}

fn side_by_side(pair: PrimePair) -> Figure {
  claim result.dots.size == pair.small + pair.large
  claim result.layers.size == 1 and result.layers[0].size == 2

  left = ring_of(pair.small, one_dot())
  right = ring_of(pair.large, one_dot())
  gap = 2.0 * right.spacing()
  half_width = left.outline.radius + gap + right.outline.radius
  half_height = right.core().y + right.outline.radius

  var both = empty(upright_outline(half_width, half_height, 0.0))
  both.add_group(left, vec2(1.0, 0.0), vec2(left.outline.radius - half_width, 0.0))
  both.add_group(right, vec2(1.0, 0.0), vec2(half_width - right.outline.radius, 0.0))
  both
}

pub fn arrange(scene: Scene) -> Figure {
  claim result.dots.size == scene.number
  claim result.layers.size == groups.depth_count(scene)
  claim every depth, layer in result.layers { layer.size == groups.count_at(scene, depth) }

  match scene.grouping {
    :product(factors) => nested_rings(factors)
    :sum(pair) => side_by_side(pair)
  }
}
