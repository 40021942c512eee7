// Where the pond is in the window. It's seen from above at a slant, with no perspective.
import ../rules/grid { Grid, Point, Side, point }

// How much a length shrinks on the screen, if it runs toward the viewer or straight up.
pub const squash = 0.8

// The room that's kept for the title above the pond and the tools below it, in pixels.
const top_bar = 52.0
const bottom_bar = 64.0

// `origin` is where the first cell is in the window, and `scale` is the pixels across a cell.
pub data Camera { origin: Point, scale: F64 }

fn room_in(window: Point) -> Point {
  (window - point(0, top_bar + bottom_bar)).max(point(100, 100))
}

// Shows the whole of a grid, as large as it fits.
pub fn Camera.new(grid: Grid, window: Point) -> Camera {
  room = room_in(window)
  size = grid.far_corner() * point(1, squash)
  scale = min(room.x / size.x, room.y / size.y)
  Camera { origin: (room - size * scale) / 2.0 + point(0, top_bar), scale }
}

// A grid of the window's shape. A small screen gets fewer cells, so that they aren't too small.
pub fn grid_for(window: Point) -> Grid {
  room = room_in(window)
  cells = (room.x * room.y / 9.0).clamp(54_000.0, 76_000.0)
  shape = (room.x / (room.y / squash)).clamp(0.45, 2.2)
  Grid {
    columns: Side((cells * shape).sqrt().to_int_clamped()),
    rows: Side((cells / shape).sqrt().to_int_clamped()),
  }
}

pub fn Camera.on_screen(self, place: Point, height: F64 = 0.0) -> Point {
  @origin + point(place.x, (place.y - height) * squash) * @scale
}

pub fn Camera.on_water(self, pixel: Point) -> Point {
  (pixel - @origin) / @scale / point(1, squash)
}
