// A stone is a speckled dome, with a wet foot and some moss.
import browser
import math { tau }
import ../rules/grid { point }
import ../rules/layout { Stone, stone_skirt }
import ./camera { Camera, squash }
import ./pen { Pen, draw_at, fill_oval, whim }

// The width of the pale line where the water meets it, in cells.
const waterline = 0.4

// Its outline is the circle that the waves meet, so it hides no water. Only the light gives it
// height.
pub fn draw_stone(pen: Pen, lens: Camera, stone: Stone) {
  seed = (stone.center.x * 31.0 + stone.center.y * 977.0).abs().to_int_clamped()
  radius = stone.radius - stone_skirt
  draw_at(pen, lens.on_screen(stone.center), radius * lens.scale, () => {
    wet = 1.0 + waterline / radius
    pen.fill_style = "rgb(225 245 240 / 0.3)"
    fill_oval(pen, point(0, 0), wet, wet * squash)
    pen.begin_path()
    pen.ellipse(0, 0, 1, squash, 0, 0, tau)
    pen.clip()
    paint_rock(pen, seed)
    paint_weathering(pen, seed, stone.radius)
  })
}

fn paint_rock(pen: Pen, seed: Int) {
  hue = 22.0 + 30.0 * whim(seed, 2)
  light = pen.create_radial_gradient(-0.28, -0.4, 0.05, -0.04, -0.24, 1.12)
  light.add_color_stop(0, "hsl({hue} 20% 77%)")
  light.add_color_stop(0.55, "hsl({hue} 10% 57%)")
  light.add_color_stop(0.84, "hsl({hue} 7% 37%)")
  light.add_color_stop(0.9, "hsl(150 10% 23%)")
  light.add_color_stop(1, "hsl(180 22% 14%)")
  pen.fill_style = light
  pen.fill_rect(-1.3, -1.3, 2.6, 2.6)
}

fn paint_weathering(pen: Pen, seed: Int, radius: F64) {
  moss = point(whim(seed, 3) - 0.3, -0.2 - 0.4 * whim(seed, 4))
  for fleck in seed..seed + (1.5 * radius * radius).to_int_clamped() {
    at = point(whim(fleck, 5), whim(fleck, 6)) * 2.2 - 1.1
    size = (0.15 + 0.5 * whim(fleck, 7)) / radius
    pen.fill_style = if fleck % 2 == 0 { "rgb(30 26 20 / 0.14)" } else { "rgb(255 250 235 / 0.12)" }
    fill_oval(pen, at, 1.4 * size, size)
    if (at - moss).length() < 0.25 + 0.4 * whim(fleck, 8) {
      pen.fill_style = "rgb(92 122 48 / 0.33)"
      fill_oval(pen, at, 3.6 * size, 2.6 * size)
    }
  }
}
