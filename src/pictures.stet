// Fits a figure to the screen. A picture holds the very numbers that go in the SVG, so what's
// checked here can't be undone by rounding later.
import vectors { vec2 }
import ./figures { Figure, Outline, Point }
import ./groups { Level }
import ./primes { Number }
import ./scenes { Scene }
import ./shapes { Shape, Spot }
import ./sweep { Bounds }

// These are in pixels. The stage is the part of the screen above the caption.
pub const screen_width = 1600
pub const screen_height = 900
pub const stage_height = 730
const margin = 20
const largest_radius = 70

// Positions are whole numbers of units. A count that goes higher needs more units to a pixel.
pub data Grid { units_per_pixel: Int }

pub fn Grid.reaching(highest: Number) -> Grid { Grid { units_per_pixel: 10 + highest / 10 } }

fn Grid.stage(self) -> Bounds {
  Bounds {
    left: 0,
    top: 0,
    right: screen_width * @units_per_pixel,
    bottom: stage_height * @units_per_pixel,
  }
}

pub type Picture {
  pub readonly scene: Scene,
  pub readonly grid: Grid,
  pub readonly radius: Int,
  pub readonly dots: List<Spot>,
  pub readonly layers: List<List<Shape>>,  // outermost first
}
  claim @dots.size == @scene.number and @radius > 0
  claim every i in 0..@dots.size {
    every j in 0..@dots.size { i == j or are_apart(@dots[i], @dots[j], @radius) }
  }
  claim every dot in @dots {
    @radius <= dot.x <= screen_width * @grid.units_per_pixel - @radius
      and @radius <= dot.y <= stage_height * @grid.units_per_pixel - @radius
  }
  // Each group has an outline around its own dots, which lies inside one of the layer above. No two
  // of a layer share a spot, so none takes in any part of another group's dot.
  claim @layers.size == groups.depth_count(@scene)
  claim every depth, layer in @layers { layer.size == groups.count_at(@scene, depth) }
  claim every depth, layer in @layers { encloses_groups(layer, @scene, depth, @dots, @radius) }
  claim every depth in 1..@layers.size { is_nested(@layers[depth], @layers[depth - 1]) }
  claim every layer in @layers { shapes.are_all_clear(layer) }
  claim every layer in @layers {
    every shape in layer { stays_on_stage(shape, @grid) }
  }

// Whether the picture is one group of `size` dots, or has outlines that each go around that many.
pub spec fn Picture.is_in_groups_of(self, size: Number) -> Bool {
  @dots.size == size or any layer in @layers {
    layer.size * size == @dots.size and every seat, dot in @dots {
      seat / size < layer.size and layer[seat / size].covers_disc(dot, @radius)
    }
  }
}

pub spec fn Picture.shows_table_of(self, size: Number) -> Bool {
  @scene.grouping is :sum(_) or @scene.number % size != 0 or @is_in_groups_of(size)
}

// The harm that a wrong order of factors would do: a multiple of seven with no sevens to point at.
pub proof fn order_shows_table(picture: Picture, size: Number) {
  require size >= 2, picture.scene.is_ordered_for(size)
  claim picture.shows_table_of(size)

  scene = picture.scene
  if scene.grouping is :product(_) and size < scene.number and scene.number % size == 0 {
    groups.has_depth_for(scene, size)
  }
}

// Returns the groups at each depth that has outlines, from the outside in.
pub fn Picture.levels(self) -> List<Level> {
  claim result.size == groups.depth_count(@scene)
  claim every depth, level in result { level.is_at(@scene, depth) }

  List.filled_by(@layers.size, depth => groups.level(@scene, depth))
}

// Returns the innermost groups. A prime's picture is one ring.
pub fn Picture.rings(self) -> Level {
  claim every seat in 0..@scene.number {
    result.group_holding(seat) == groups.innermost_group_of(@scene, seat)
  }

  groups.level(@scene, @layers.size - 1)
}

// Whether the dots are less than one pixel wide.
pub fn Picture.has_tiny_dots(self) -> Bool { 2 * @radius < @grid.units_per_pixel }

pub spec fn are_apart(a: Spot, b: Spot, radius: Int) -> Bool {
  (a.x - b.x) * (a.x - b.x) + (a.y - b.y) * (a.y - b.y) > 4 * radius * radius
}

fn touch(a: Spot, b: Spot, radius: Int) -> Bool {
  require radius > 0
  claim result == not are_apart(a, b, radius)

  (across, down, reach) = ((a.x - b.x).abs(), (a.y - b.y).abs(), 2 * radius)
  across <= reach and down <= reach and across * across + down * down <= reach * reach
}

fn any_touch(dots: [Spot], radius: Int) -> Bool {
  require radius > 0
  claim result or every i in 0..dots.size {
    every j in 0..dots.size { i == j or are_apart(dots[i], dots[j], radius) }
  }

  squares = dots.map(dot => square_around(dot, radius))
  pairs = sweep.meeting_pairs(squares)
  prove every i in 0..dots.size {
    every j in 0..dots.size {
      squares[i].meets(squares[j]) or are_apart(dots[i], dots[j], radius)
    }
  } by {
    touching_squares_meet(dots[i], dots[j], radius)
  }

  pairs.any(((i, j)) => touch(dots[i], dots[j], radius))
}

proof fn touching_squares_meet(a: Spot, b: Spot, radius: Int) {
  require radius > 0
  claim are_apart(a, b, radius)
    or ((a.x - b.x).abs() <= 2 * radius and (a.y - b.y).abs() <= 2 * radius)
}

fn square_around(center: Spot, radius: Int) -> Bounds {
  Bounds {
    left: center.x - radius,
    top: center.y - radius,
    right: center.x + radius,
    bottom: center.y + radius,
  }
}

fn is_on_stage(dot: Spot, radius: Int, grid: Grid) -> Bool {
  radius <= dot.x <= screen_width * grid.units_per_pixel - radius
    and radius <= dot.y <= stage_height * grid.units_per_pixel - radius
}

pub spec fn stays_on_stage(shape: Shape, grid: Grid) -> Bool {
  every spot: Spot {
    if shape.covers(spot) {
      0 <= spot.x <= screen_width * grid.units_per_pixel
        and 0 <= spot.y <= stage_height * grid.units_per_pixel
    }
  }
}

fn is_spaced_on_stage(layer: [Shape], grid: Grid) -> Bool {
  claim if result {
    shapes.are_all_clear(layer) and every shape in layer { stays_on_stage(shape, grid) }
  }

  stage = grid.stage()
  shapes.have_gaps(layer) and layer.all(shape => stage.contains(shape.bounds()))
}

pub spec fn encloses_groups(
  layer: [Shape],
  scene: Scene,
  depth: Int,
  dots: [Spot],
  radius: Int,
) -> Bool {
  every seat, dot in dots {
    group = groups.group_of(scene, depth, seat)
    0 <= group < layer.size and layer[group].covers_disc(dot, radius)
  }
}

fn holds_groups(layer: [Shape], scene: Scene, depth: Int, dots: [Spot], radius: Int) -> Bool {
  require dots.size == scene.number
  claim if result { encloses_groups(layer, scene, depth, dots, radius) }

  level = groups.level(scene, depth)
  for seat, dot in dots {
    if not layer[level.group_holding(seat)].holds_disc(dot, radius) { return false }
  }

  true
}

pub spec fn is_nested(layer: [Shape], above: [Shape]) -> Bool {
  every inner in layer {
    any outer in above { outer.covers_shape(inner) }
  }
}

fn fits_inside(layer: [Shape], above: [Shape]) -> Bool {
  claim if result { is_nested(layer, above) }

  factor = layer.size / above.size
  for at, inner in layer {
    if not above[at / factor].holds(inner) { return false }
  }

  true
}

fn shows_nesting(layers: [List<Shape>], scene: Scene, dots: [Spot], radius: Int) -> Bool {
  claim if result {
    every depth, layer in layers { encloses_groups(layer, scene, depth, dots, radius) }
  }

  claim if result {
    every depth in 1..layers.size { is_nested(layers[depth], layers[depth - 1]) }
  }

  for depth, layer in layers {
    if not holds_groups(layer, scene, depth, dots, radius) { return false }
    if depth > 0 and not fits_inside(layer, layers[depth - 1]) { return false }
  }

  true
}

// Maps a figure's points to the grid.
type Projection { scale: F64, shift: Point }

fn whole(length: F64) -> Int {
  length.round().to_int() else panic("a length is off the grid")
}

fn Projection.spot(self, point: Point) -> Spot {
  placed = point.scale(@scale) + @shift
  Spot { x: whole(placed.x), y: whole(placed.y) }
}

fn Projection.shape(self, outline: Outline) -> Shape {
  var corners = List<Spot>()
  for corner in outline.corners { _ = corners.push_unique(@spot(corner)) }
  Shape { corners, radius: whole(outline.radius * @scale) }
}

// Returns the top left and bottom right corners of all that's drawn.
fn bounds(figure: Figure) -> (Point, Point) {
  var low = figure.dots[0], high = figure.dots[0]
  for dot in figure.dots {
    low = low.min(dot - vec2(1.0, 1.0))
    high = high.max(dot + vec2(1.0, 1.0))
  }

  for layer in figure.layers.first_items(1) {
    for outline in layer {
      reach = vec2(outline.radius, outline.radius)
      for corner in outline.corners {
        low = low.min(corner - reach)
        high = high.max(corner + reach)
      }
    }
  }

  (low, high)
}

// Centers the figure on the stage, as large as it can be.
fn projection(figure: Figure, grid: Grid) -> Projection {
  (low, high) = bounds(figure)
  stage = vec2(F64(screen_width), F64(stage_height))
  room = (stage - vec2(F64(2 * margin), F64(2 * margin))).over(high - low)
  units = F64(grid.units_per_pixel)
  scale = min(min(room.x, room.y), F64(largest_radius)) * units
  Projection { scale, shift: stage.scale(units / 2.0) - low.mix(high, 0.5).scale(scale) }
}

pub fn draw(scene: Scene, grid: Grid) -> Picture {
  claim result.scene == scene and result.grid == grid

  figure = figures.arrange(scene)
  view = projection(figure, grid)
  radius = whole(view.scale)
  dots = figure.dots.map(dot => view.spot(dot))
  if radius <= 0 or any_touch(dots, radius) or not dots.all(dot => is_on_stage(dot, radius, grid)) {
    panic("a figure's dots should stand apart, on the stage")
  }

  layers = figure.layers.map(layer => layer.map(outline => view.shape(outline)))
  if not layers.all(layer => is_spaced_on_stage(layer, grid)) {
    panic("a figure's outlines should stand apart, on the stage")
  }

  if not shows_nesting(layers, scene, dots, radius) {
    panic("each outline should hold its group's dots and outlines")
  }

  Picture { scene, grid, radius, dots, layers }
}
