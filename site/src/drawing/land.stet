// Everything that stands still above the water: the lawn, the banks, the reeds and the stones.
import browser
import ../rules/grid { Point, point }
import ../rules/layout { Mark, bobber_radius }
import ../rules/outline { shorelines }
import ../rules/terrain { Terrain }
import ./camera { Camera, squash }
import ./pen { Pen, draw_at, fill_oval, whim }
import ./plants
import ./stones { draw_stone }

// How much earth shows under the turf, in cells.
const earth_height = 1.6

pub fn draw_land(pen: Pen, lens: Camera, terrain: Terrain, lawn: HTMLCanvasElement) {
  draw_at(pen, lens.origin, lens.scale, () => {
    draw_reeds(pen, terrain)
    draw_turf(pen, turf_shape(terrain), lawn)
    draw_plants(pen, terrain)
  })

  for stone in terrain.stones.sorted_by(stone => stone.center.y) { draw_stone(pen, lens, stone) }
}

// A sheet that's larger than any window, with the water cut out of it.
fn turf_shape(terrain: Terrain) -> Path2D {
  shape = Path2D()
  shape.rect(-9000, -9000, 18_000, 18_000)
  for shoreline in shorelines(terrain) {
    shape.move_to(shoreline[0].x, shoreline[0].y * squash)
    for place in shoreline { shape.line_to(place.x, place.y * squash) }

    shape.close_path()
  }

  shape
}

fn draw_turf(pen: Pen, shape: Path2D, lawn: HTMLCanvasElement) {
  pen.line_join = :round
  pen.stroke_style = "rgb(225 245 240 / 0.25)"
  pen.line_width = 1.0
  pen.stroke(shape)
  pen.fill_style = "#41321f"
  pen.fill(shape, :evenodd)

  pen.translate(0, -earth_height)
  grass = pen.create_pattern(lawn, "repeat") else return
  grass.set_transform(a: 0.2, d: 0.2)
  pen.fill_style = grass
  pen.fill(shape, :evenodd)
  pen.stroke_style = "hsl(88 38% 37%)"
  pen.line_width = 0.7
  pen.stroke(shape)
}

// They stand closer where they soak up more.
fn draw_reeds(pen: Pen, terrain: Terrain) {
  for cell, reeds in terrain.reeds {
    if reeds == 0 or terrain.shore[cell] <= 0.0 { continue }
    if whim(cell, 12) < 0.03 + 0.0015 * F64(reeds) {
      plants.draw_reed(pen, terrain.grid.place_of(cell) * point(1, squash), cell)
    }
  }
}

// Each cell decides for itself what grows on it, so building in one place moves nothing elsewhere.
fn draw_plants(pen: Pen, terrain: Terrain) {
  for cell, shore in terrain.shore {
    if shore > 0.0 { continue }
    luck = whim(cell, 0)
    if luck > 0.3 { continue }
    root = terrain.grid.place_of(cell) * point(1, squash)
    if shore > -1.5 {
      if not is_before_gap(terrain, terrain.grid.place_of(cell)) {
        plants.draw_tuft(pen, root, cell)
      }
    } else if luck < 0.005 {
      plants.draw_daisy(pen, root, cell)
    } else if luck < 0.04 and suits_bulrushes(root, shore) {
      plants.draw_bulrushes(pen, root, cell)
    }
  }
}

// Grass on the near side of a narrow gap would hide the water in it.
fn is_before_gap(terrain: Terrain, place: Point) -> Bool {
  terrain.shore_at(place - point(0, 4)) > 0.0 and terrain.shore_at(place - point(0, 13)) <= 0.0
}

// Bulrushes grow in beds, a little back from the water. They keep out of the title's corner.
fn suits_bulrushes(root: Point, shore: F64) -> Bool {
  is_in_bed = (root.x / 31.0 + root.y / 17.0).sin() > 0.6
  is_in_bed and -8.0 < shore < -4.5 and (root.x > 100.0 or root.y > 24.0)
}

// A ring that shows how much ground a mark would begin by covering.
pub fn draw_preview(pen: Pen, lens: Camera, mark: Mark) {
  (center, radius) = match mark {
    :stone(stone) => (stone.center, F64(stone.radius))
    :stroke(brush, path) => (path[0], brush.radius)
    :bobber(place) => (place, bobber_radius)
  }

  pen.fill_style = "rgb(255 250 230 / 0.12)"
  fill_oval(pen, lens.on_screen(center), radius * lens.scale, radius * lens.scale * squash)
  pen.stroke_style = "rgb(255 250 230 / 0.7)"
  pen.stroke()
}
