// Where the pond is in the window. It's seen from above at a slant, with no perspective.
import ../rules/balloon { Balloon, is_in_bounds, radius }
import ../rules/grid { Grid, Point, Side, point }

// How much a length shrinks on the screen, if it runs toward the viewer or straight up.
pub const squash = 0.8

// The room that's kept for the title above the pond and the tools below it, in pixels.
const top_bar = 52.0
const bottom_bar = 64.0

// The room that the balloon needs above the grid's far edge, in widths of a cell.
const sky = 27.0

// `origin` is where the first cell is in the window, and `scale` is the pixels across a cell.
pub data Camera { origin: Point, scale: F64 }

fn room_in(window: Point) -> Point {
  (window - point(0, top_bar + bottom_bar)).max(point(100, 100))
}

// Shows the whole of a grid, as large as it fits with the sky above it.
pub fn Camera.new(grid: Grid, window: Point) -> Camera {
  claim if is_usable(window) { result.frames(grid, window) }

  room = room_in(window)
  size = grid.far_corner() * point(1, squash)
  scale = min(min(room.x / size.x, room.y / size.y), (room.y + top_bar) / (size.y + sky))
  prove if is_usable(window) { 0.1 <= scale <= 3000.0 }
  proof fits(scale, size.x, room.x)
  proof fits(scale, size.y, room.y)
  proof fits(scale, size.y + sky, room.y + top_bar)
  centered = (room - size * scale) / 2.0 + point(0, top_bar)
  Camera { origin: point(centered.x, max(centered.y, sky * scale)), scale }
}

spec fn is_usable(window: Point) -> Bool {
  100.0 <= window.x <= 20_000.0 and 216.0 <= window.y <= 20_000.0
}

// The grid and its sky are in the window, give or take rounding.
spec fn Camera.frames(self, grid: Grid, window: Point) -> Bool {
  0.1 <= @scale <= 3000.0
    and -0.001 <= @origin.x <= 20_000.0
    and sky * @scale <= @origin.y <= 100_000.0
    and @origin.x + grid.far_corner().x * @scale <= window.x + 0.001
    and @origin.y + grid.far_corner().y * squash * @scale <= window.y
}

// A grid of the window's shape. A small screen gets fewer cells, so that they aren't too small.
pub fn grid_for(window: Point) -> Grid {
  room = room_in(window)
  cells = (room.x * room.y / 9.0).clamp(54_000.0, 76_000.0)
  shape = (room.x / (room.y / squash)).clamp(0.45, 2.2)
  Grid {
    columns: Side((cells * shape).sqrt().to_int_clamped()),
    rows: Side((cells / shape).sqrt().to_int_clamped()),
  }
}

// Whether a quarter turn would make a grid's cells at least a quarter larger.
pub fn gains_by_turning(grid: Grid, window: Point) -> Bool {
  // A square pond has no way to turn, and never needs one.
  claim if is_usable(window) and grid.columns == grid.rows { not result }

  Camera(grid.turned(), window).scale >= 1.25 * Camera(grid, window).scale
}

pub fn Camera.on_screen(self, place: Point, height: F64 = 0.0) -> Point {
  @origin + point(place.x, (place.y - height) * squash) * @scale
}

pub fn Camera.on_water(self, pixel: Point) -> Point {
  (pixel - @origin) / @scale / point(1, squash)
}

pub fn Camera.center_of(self, balloon: Balloon) -> Point {
  @on_screen(balloon.place, height: balloon.center_height())
}

// Any pond's balloon is drawn at least its own radius inside the window, and a tenth more at the
// top, where its crown is.
pub proof fn balloon_stays_in_sight(balloon: Balloon, grid: Grid, window: Point) {
  require balloon.is_gentle(), is_in_bounds(balloon.place, grid), is_usable(window)
  require grid.columns > 30, grid.rows > 30  // A smaller grid is narrower than the balloon.

  spec lens = Camera(grid, window)
  spec center = lens.center_of(balloon)
  spec reach = radius * lens.scale
  claim reach - 0.01 <= center.x <= window.x - reach + 0.01
  claim 1.1 * reach <= center.y <= window.y - reach

  prove lens.frames(grid, window)
  spec row = balloon.place.y - balloon.center_height()
  prove -12.4 <= row <= grid.far_corner().y - 31.0
  row_is_in_sight(row, grid.far_corner().y, lens.origin.y, lens.scale, window.y)
}

proof fn row_is_in_sight(row: F64, last_row: F64, top: F64, scale: F64, bottom: F64) {
  require 30.0 <= last_row <= 640.0, -12.4 <= row <= last_row - 31.0, 0.1 <= scale <= 3000.0
  require sky * scale <= top <= 100_000.0, top + last_row * squash * scale <= bottom <= 20_000.0

  claim 1.1 * (radius * scale) <= top + row * squash * scale <= bottom - radius * scale
}

// A length fits its room at any scale up to their ratio.
proof fn fits(scale: F64, length: F64, room: F64) {
  spec is_within =
    5.0 <= length <= 700.0 and 100.0 <= room <= 20_000.0 and 0.0 <= scale <= room / length
  claim if is_within { length * scale <= room + 0.0001 }
}
