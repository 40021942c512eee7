// The ground that a layout describes: where the turf is, where the stones are, how deep the
// water is between them, and what's in it.
import math { tau }
import ./footprint { dry_under }
import ./grid { Grid, Point, distance_to_line, point }
import ./layout { Brush, Layout, Mark, Place, Stone, each_piece, most_bobbers }
import ./water { Depth, Reeds, full_depth }

pub const turf_height = 3.0
const lowest_land = 0.25
const shallow_depth = 23.0

// The bed slopes over this many cells, at the pond's edge and at the edge of the shallows.
const beach_width = 22.0
const slope_width = 7.0

// Thinner reeds would let the shore's echo back out, and thicker ones would make their own.
const thickest_reeds = 40

// A stone's height, for each unit of its radius.
pub const stone_rise = 0.6

pub data Terrain {
  grid: Grid,
  // How far each cell is from the turf, which is negative on it. It's only exact near the edge.
  shore: List<F64>,
  // How deep each cell would be with no turf or stone on it.
  bed: List<F64>,
  // Reeds count only where there's water.
  reeds: List<Reeds>,
  stones: List<Stone> = [],
  // The cell that each bobber is in.
  bobbers: List<Size> = [],
}

pub fn Terrain.new(layout: Layout) -> Terrain {
  grid = layout.grid
  shore = List.filled_by(grid.size(), cell => natural_shore(grid, grid.place_of(cell)))
  var terrain = Terrain {
    grid,
    bed: shore.map(natural_bed),
    reeds: shore.map(_ => Reeds(0)),
    shore,
  }

  terrain.add_finished(layout.marks)
  terrain
}

pub fn Terrain.add_finished(edit self, marks: [Mark]) {
  for mark in marks {
    @add(mark)
    @finish_mark()
  }
}

// The empty pond is a rounded box with a wandering edge.
fn natural_shore(grid: Grid, spot: Point) -> F64 {
  half = grid.far_corner() / 2.0
  place = spot - half
  rounding = 0.85 * min(half.x, half.y)
  corner = place.abs() - half + rounding
  inside = rounding - corner.max(point(0, 0)).length() - min(max(corner.x, corner.y), 0.0)
  bays = (place.x / 37.0 + place.y / 53.0 + 1.0).sin()
  coves = (place.x / 17.0 - place.y / 21.0).sin()
  inside - 10.0 + 5.5 * bays + 2.5 * coves
}

// A rough outline of the empty pond, found by halving along rays from its middle.
pub fn natural_shoreline(grid: Grid) -> List<Point> {
  middle = grid.far_corner() / 2.0
  List.filled_by(64, ray => {
    angle = tau * F64(ray) / 64.0
    var edge = middle, step = middle * point(angle.cos(), angle.sin())
    for _ in 0..9 {
      if natural_shore(grid, edge + step) > 0.0 { edge += step }
      step /= 2.0
    }

    edge
  })
}

fn natural_bed(shore: F64) -> F64 { shelving(0.35 + shore / beach_width) }

// The depth part of the way down a smooth slope, from the shallows at 0 to full depth at 1.
fn shelving(fraction: F64) -> F64 {
  down = fraction.clamp(0.0, 1.0)
  shallow_depth + (F64(full_depth) - shallow_depth) * down * down * (3.0 - 2.0 * down)
}

// Reeds thicken gently from their edge at 0 to their heart at 1, since a sudden edge would echo.
fn thickening(fraction: F64) -> Reeds {
  Reeds((F64(thickest_reeds) * fraction.clamp(0.0, 1.0).powi(2)).ceil().to_int_clamped())
}

pub fn Terrain.add(edit self, mark: Mark) {
  claim @bobbers.size <= max(old @bobbers.size, 12)

  match mark {
    :stone(stone) => @stones.push(stone)
    :stroke(brush, path) => each_piece(path, (from, to) => @brush(brush, from, to))
    :bobber(place) => if @refuses_bobber(place) is none { @bobbers.push(@grid.cell_at(place)) }
  }
}

pub type Refusal = on_land | too_many

pub fn Terrain.refuses_bobber(self, place: Point) -> Refusal? {
  claim (result is none) == (@has_water(@grid.cell_at(place)) and @bobbers.size < 12)
  claim (result == :on_land) == not @has_water(@grid.cell_at(place))

  if @footing_at(place) is not :water { return :on_land }
  if @bobbers.size >= most_bobbers { return :too_many }
  none
}

// A stone can still shrink while it's being set, so a bobber under one lasts until then.
pub fn Terrain.finish_mark(edit self) {
  claim @bobbers == (old @bobbers).filter(cell => @has_water(@grid.cell_at(@grid.place_of(cell))))

  @bobbers = @bobbers_afloat()
}

pub fn Terrain.bobbers_afloat(self) -> List<Size> {
  @bobbers.filter(cell => @footing_at(@grid.place_of(cell)) is :water)
}

// Applies one straight piece of a stroke.
pub fn Terrain.brush(edit self, brush: Brush, from: Point, to: Point) {
  claim @bobbers.size <= old @bobbers.size

  grid = copy @grid
  grid.each_near(from, to, brush.radius + slope_width, (cell, distance) => {
    outside = distance - brush.radius
    match brush {
      :bank => @shore[cell] = min(@shore[cell], outside)
      :shallows => @bed[cell] = min(@bed[cell], shelving(0.5 + outside / slope_width))
      :dig => @dig(cell, outside)
      :reeds => @reeds[cell] = max(@reeds[cell], thickening(-outside / brush.radius))
    }
  })

  if brush == :dig {
    @stones.retain(stone => stone.escapes_digging(from, to))
    @bobbers.retain(cell => distance_to_line(grid.place_of(cell), from, to) > brush.radius)
  }
}

// Digging brings back the empty pond, and goes no further.
fn Terrain.dig(edit self, cell: Size, outside: F64) {
  natural = natural_shore(@grid, @grid.place_of(cell))
  @shore[cell] = min(natural, max(@shore[cell], -outside))
  @bed[cell] = min(natural_bed(natural), max(@bed[cell], shelving(1.0 - outside / slope_width)))
  @reeds[cell] = min(@reeds[cell], thickening(outside / slope_width))
}

// This moves the ground cell by cell. Turning its marks wouldn't do, since the empty pond's shore
// isn't the same both ways, and a place that's halfway between two cells could round to the other.
pub fn Terrain.turned(self) -> Terrain {
  require @grid.columns != @grid.rows

  claim result.grid == @grid.turned()
  claim result.bobbers == @bobbers.map(cell => @grid.turn_cell(cell))

  // Each cell has the turf, the bed and the reeds of the one that it would turn back to.
  claim every cell in 0..@grid.size() {
    result.has_ground_of(cell, self, result.grid.turn_cell(cell))
  }

  (grid, turned) = (@grid, @grid.turned())
  var shore = copy @shore, bed = copy @bed, reeds = copy @reeds
  for cell in 0..grid.size() {
    from = turned.turn_cell(cell)
    shore[cell] = @shore[from]
    bed[cell] = @bed[from]
    reeds[cell] = @reeds[from]
  }

  Terrain {
    grid: turned,
    shore,
    bed,
    reeds,
    // A stone that turns past the furthest Place is thousands of cells out of sight.
    stones: @stones.filter_map(stone => {
      Stone { ..stone, center: try Place.of(grid.turn(stone.center)) }
    }),
    bobbers: @bobbers.map(cell => grid.turn_cell(cell)),
  }
}

spec fn Terrain.has_ground_of(self, cell: Size, other: Terrain, from: Size) -> Bool {
  identical(@shore.get(cell), other.shore.get(from))
    and identical(@bed.get(cell), other.bed.get(from))
    and @reeds.get(cell) == other.reeds.get(from)
}

// A cell has water unless its middle is on the turf or under a stone.
pub spec fn Terrain.has_water(self, cell: Size) -> Bool {
  @is_off_turf(cell) and not @stones.any(stone => stone.covers(@grid.place_of(cell)))
}

spec fn Terrain.is_off_turf(self, cell: Size) -> Bool { cell < @shore.size and @shore[cell] > 0.0 }

// These are the terrain's depths if each is as deep as the bed where there's water, and 0
// elsewhere.
pub spec fn Terrain.has_depths(self, depths: [Depth]) -> Bool {
  depths.size == @grid.size() and every cell, depth in depths {
    if @has_water(cell) { @is_bed_depth(cell, depth) } else { depth == 0 }
  }
}

spec fn Terrain.is_bed_depth(self, cell: Size, depth: Depth) -> Bool {
  cell < @bed.size and depth == @bed[cell].round().to_int_clamped(1, 64)
}

// The depth of the water in each cell.
pub fn Terrain.depths(self) -> List<Depth> {
  claim @has_depths(result)

  var depths = List.filled_by(@grid.size(), cell => {
    Depth(if @shore[cell] > 0.0 { @bed[cell].round().to_int_clamped(1, full_depth) } else { 0 })
  })

  for stone in @stones { dry_under(stone, @grid, edit depths) }

  depths
}

// What's under the balloon. `downhill` is the way that it would roll.
pub type Footing = water | land(height: F64, downhill: Point)

pub fn Footing.height(self) -> F64 {
  if self is :land(height, _) { height } else { 0.0 }
}

// This goes by whole cells, so that it's water exactly where `depths` has some.
pub fn Terrain.footing_at(self, place: Point) -> Footing {
  claim (result is :water) == @has_water(@grid.cell_at(place))

  // Even the very edge of the land stands above the water.
  claim (result is :water) == (result.height() == 0.0)

  // Nothing is taller than the largest stone.
  claim 0.0 <= result.height() <= 18.01

  cell = @grid.cell_at(place)
  middle = @grid.place_of(cell)
  if @stones.min_by(stone => stone.distance_to(middle)) is some(stone) and stone.covers(middle) {
    outward = (place - stone.center) / stone.radius
    dome = (1.0 - outward.length_squared()).max_ignoring_nan(0.0).sqrt()
    height = max(stone_rise * stone.radius * dome, lowest_land)
    return :land(height, outward.normalize() else point(0, 1))
  }

  if @shore[cell] > 0.0 { return :water }
  downhill = point(@shore_slope(place, point(1, 0)), @shore_slope(place, point(0, 1)))
  height = max(turf_height.min_ignoring_nan(-@shore[cell]), lowest_land)
  :land(height, downhill.normalize() else point(0.6, 0.8))
}

fn Terrain.shore_slope(self, place: Point, way: Point) -> F64 {
  @shore_at(place + way) - @shore_at(place - way)
}

// How far the nearest cell is from the turf.
pub fn Terrain.shore_at(self, place: Point) -> F64 { @shore[@grid.cell_at(place)] }

// The same for the place itself, blended from the four cells around it.
pub fn Terrain.fine_shore_at(self, place: Point) -> F64 {
  corner = place.map(it => it.floor())
  [point(0, 0), point(1, 0), point(0, 1), point(1, 1)].sum(step => {
    away = (place - corner - step).abs()
    (1.0 - away.x) * (1.0 - away.y) * @shore_at(corner + step)
  })
}
