// The balloon itself. Its reflection belongs to the water's picture.
import browser
import ../rules/balloon { Balloon, radius }
import ../rules/grid { Point, point }
import ../rules/terrain { Footing }
import ./camera { Camera }
import ./pen { Pen, draw_at, fill_oval }

// How far a pixel is from the balloon's middle, where 1 is about at its skin.
pub fn offset_on(lens: Camera, balloon: Balloon, pixel: Point) -> Point {
  (pixel - lens.center_of(balloon)) / (radius * lens.scale)
}

// Whether the balloon is drawn over a pixel, near enough. It's longer toward its knot.
pub fn hides(lens: Camera, balloon: Balloon, pixel: Point) -> Bool {
  offset = offset_on(lens, balloon, pixel).rotate(point(balloon.tilt.cos(), -balloon.tilt.sin()))
  (offset / point(1, if offset.y > 0.0 { 1.25 } else { 1.06 })).length() < 1.0
}

// Over land there's no reflection, so a shadow shows where it will come down.
pub fn draw_shadow(pen: Pen, lens: Camera, balloon: Balloon, below: Footing) {
  :land(height, _) = below else return
  draw_at(pen, lens.on_screen(balloon.place, height: height), radius * lens.scale, () => {
    pen.fill_style = "rgb(8 20 10 / 0.07)"
    for ring in 4..8 {
      fill_oval(pen, point(0.1, 0), 0.1 * F64(ring), 0.06 * F64(ring))
    }
  })
}

pub fn draw_balloon(pen: Pen, lens: Camera, balloon: Balloon) {
  draw_at(pen, lens.center_of(balloon), radius * lens.scale, () => {
    // The shape leans, but the light on it stays where the sun is.
    pen.rotate(balloon.tilt)
    draw_knot(pen)
    trace_skin(pen)
    pen.rotate(-balloon.tilt)
    paint_skin(pen)
    pen.fill_style = "rgb(255 255 255 / 0.8)"
    fill_oval(pen, point(-0.42, -0.5), 0.2, 0.1, turn: -0.75)
    pen.fill_style = "rgb(255 255 255 / 0.5)"
    fill_oval(pen, point(-0.63, -0.2), 0.05, 0.04)
  })
}

fn trace_skin(pen: Pen) {
  pen.begin_path()
  pen.move_to(0, 1.27)
  pen.bezier_curve_to(-0.35, 1.22, -1, 0.66, -1, -0.05)
  pen.bezier_curve_to(-1, -0.63, -0.56, -1.06, 0, -1.06)
  pen.bezier_curve_to(0.56, -1.06, 1, -0.63, 1, -0.05)
  pen.bezier_curve_to(1, 0.66, 0.35, 1.22, 0, 1.27)
}

fn paint_skin(pen: Pen) {
  rubber = pen.create_radial_gradient(-0.36, -0.45, 0.02, -0.05, -0.05, 1.35)
  rubber.add_color_stop(0, "#ffb7a0")
  rubber.add_color_stop(0.28, "#ff6650")
  rubber.add_color_stop(0.68, "#e5302f")
  rubber.add_color_stop(1, "#a5152b")
  pen.fill_style = rubber
  pen.fill()

  // Sunlight that has passed through it glows on the far side.
  glow = pen.create_radial_gradient(0.42, 0.55, 0, 0.3, 0.4, 0.65)
  glow.add_color_stop(0, "rgb(255 150 80 / 0.55)")
  glow.add_color_stop(1, "rgb(255 110 70 / 0)")
  pen.fill_style = glow
  pen.fill()
}

fn draw_knot(pen: Pen) {
  pen.fill_style = "#c4222c"
  fill_oval(pen, point(0, 1.31), 0.07, 0.09)
  pen.fill_style = "#e63a34"
  fill_oval(pen, point(0, 1.41), 0.13, 0.055)
}
