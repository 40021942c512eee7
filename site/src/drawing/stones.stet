// A stone is a speckled dome, with a wet foot and some moss.
import browser
import math { tau }
import ../rules/grid { point }
import ../rules/layout { Stone, stone_skirt }
import ./camera { Camera, squash }
import ./pen { Pen, draw_at, fill_oval, whim }

pub fn draw_stone(pen: Pen, lens: Camera, stone: Stone) {
  seed = (stone.center.x * 31.0 + stone.center.y * 977.0).abs().to_int_clamped()
  draw_at(pen, lens.on_screen(stone.center), (stone.radius - stone_skirt) * lens.scale, () => {
    pen.fill_style = "rgb(225 245 240 / 0.3)"
    fill_oval(pen, point(0, 0.02), 1.04, 1.04 * squash)
    trace_dome(pen, seed)
    pen.clip()
    paint_rock(pen, seed)
    paint_weathering(pen, seed, stone.radius)
  })
}

// The lower half is the waterline, which is kept round because the waves meet a circle there.
fn trace_dome(pen: Pen, seed: Int) {
  pen.begin_path()
  for i in 0..48 {
    angle = tau * F64(i) / 48.0
    lumps = 0.07 * (3.0 * angle + tau * whim(seed, 0)).sin()
      + 0.03 * (6.0 * angle + tau * whim(seed, 1)).sin()
    reach = 1.0 + max(-angle.sin(), 0.0) * (0.17 + lumps)
    pen.line_to(reach * angle.cos(), reach * angle.sin() * squash)
  }
}

fn paint_rock(pen: Pen, seed: Int) {
  hue = 22.0 + 30.0 * whim(seed, 2)
  light = pen.create_radial_gradient(-0.3, -0.55, 0.05, -0.05, -0.28, 1.12)
  light.add_color_stop(0, "hsl({hue} 20% 77%)")
  light.add_color_stop(0.55, "hsl({hue} 10% 57%)")
  light.add_color_stop(0.84, "hsl({hue} 7% 37%)")
  light.add_color_stop(0.9, "hsl(150 10% 23%)")
  light.add_color_stop(1, "hsl(180 22% 14%)")
  pen.fill_style = light
  pen.fill_rect(-1.3, -1.3, 2.6, 2.6)
}

fn paint_weathering(pen: Pen, seed: Int, radius: F64) {
  moss = point(whim(seed, 3) - 0.3, -0.3 - 0.5 * whim(seed, 4))
  for fleck in seed..seed + (1.5 * radius * radius).to_int_clamped() {
    at = point(whim(fleck, 5), whim(fleck, 6)) * 2.2 - 1.1
    size = (0.15 + 0.5 * whim(fleck, 7)) / radius
    pen.fill_style = if fleck % 2 == 0 { "rgb(30 26 20 / 0.14)" } else { "rgb(255 250 235 / 0.12)" }
    fill_oval(pen, at, 1.4 * size, size)
    if (at - moss).length() < 0.25 + 0.4 * whim(fleck, 8) {
      pen.fill_style = "rgb(92 122 48 / 0.33)"
      fill_oval(pen, at, 3.6 * size, 2.6 * size)
    }
  }
}
