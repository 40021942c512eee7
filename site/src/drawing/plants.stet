// Grass, daisies and bulrushes on the lawn, and reeds in the water. Sizes are in cells.
import browser
import ../rules/grid { Point, point }
import ./pen { Pen, draw_at, fill_oval, pen_for, whim }

const tile_size = 512.0

// A lawn that repeats without a seam, with 5 pixels to a cell.
pub fn lawn_tile() -> HTMLCanvasElement {
  tile = document.create_element("canvas")
  tile.width = tile_size
  tile.height = tile_size
  paint_lawn(tile)
  tile
}

pub fn paint_lawn(tile: HTMLCanvasElement) {
  pen = pen_for(tile)
  pen.fill_style = "hsl(104 34% 28%)"
  pen.fill_rect(0, 0, tile_size, tile_size)
  for blade in 0..7000 {
    root = point(whim(blade, 0), whim(blade, 1)) * tile_size
    pen.fill_style = green(blade, lightness: 23.0)
    for shift in [point(0, 0), point(1, 0), point(0, 1), point(1, 1)] {
      at = root + shift * tile_size - point(10, 0)
      if max(at.x, at.y) < tile_size + 20.0 {
        draw_blade(pen, at, 8.0 + 9.0 * whim(blade, 2), whim(blade, 3) - 0.5, 1.3)
      }
    }
  }

  for daisy in 0..5 {
    spot = point(whim(daisy, 11), whim(daisy, 12)) * (tile_size - 20.0) + 10.0
    draw_at(pen, spot, 5.0, () => draw_daisy(pen, point(0, 0), daisy))
  }
}

fn green(seed: Int, lightness: F64 = 28.0) -> Text {
  "hsl({82.0 + 30.0 * whim(seed, 4)} 38% {lightness + 14.0 * whim(seed, 5)}%)"
}

fn draw_blade(pen: Pen, root: Point, height: F64, lean: F64, half_width: F64) {
  pen.begin_path()
  pen.move_to(root.x - half_width, root.y)
  pen.quadratic_curve_to(
    root.x - half_width,
    root.y - 0.6 * height,
    root.x + lean * height,
    root.y - height,
  )
  pen.quadratic_curve_to(root.x + half_width, root.y - 0.6 * height, root.x + half_width, root.y)
  pen.fill()
}

pub fn draw_tuft(pen: Pen, root: Point, seed: Int) {
  pen.fill_style = green(seed)
  for blade in 0..3 {
    draw_blade(pen, root, 2.0 + 2.5 * whim(seed, 6 + blade), 0.45 * F64(blade - 1), 0.3)
  }
}

pub fn draw_daisy(pen: Pen, center: Point, seed: Int) {
  pen.fill_style = if whim(seed, 6) < 0.7 { "#f3f0dd" } else { "#e9c95a" }
  for petal in 0..3 {
    fill_oval(pen, center, 1.1, 0.36, turn: F64(petal) * 1.05 + whim(seed, 7))
  }

  pen.fill_style = "#d99a26"
  fill_oval(pen, center, 0.36, 0.32)
}

pub fn draw_bulrushes(pen: Pen, root: Point, seed: Int) {
  for rush in seed..seed + 11 {
    spread = whim(rush, 8) - 0.5
    (foot, height, lean) =
      (root + point(5.0 * spread, 2.5 * whim(rush, 10)), 9.0 + 12.0 * whim(rush, 9), 0.7 * spread)
    pen.fill_style = green(rush, lightness: 36.0)
    draw_blade(pen, foot, height, lean, 0.45)
    if height > 18.0 {
      pen.fill_style = "#6b4126"
      fill_oval(pen, foot + point(0.8 * lean, -0.92) * height, 0.65, 2.2, turn: 1.5 * lean)
    }
  }
}

// A reed is a straw-colored stem with a pale plume, and a dark dimple where it leaves the water.
pub fn draw_reed(pen: Pen, root: Point, seed: Int) {
  (height, lean) = (3.0 + 2.5 * whim(seed, 13), 0.5 * whim(seed, 14) - 0.15)
  pen.fill_style = "rgb(8 40 40 / 0.4)"
  fill_oval(pen, root, 0.7, 0.3)
  pen.fill_style = if seed % 2 == 0 { "#d8b863" } else { "#b8964a" }
  draw_blade(pen, root, height, lean, 0.25)
  pen.fill_style = "#f4e7c2"
  fill_oval(pen, root + point(lean, -1) * height, 0.32, 1.1, turn: 2.0 * lean)
}
