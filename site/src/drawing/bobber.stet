// A bobber is a red and white float with a stem. Its rings belong to the water's picture.
import browser
import math { tau }
import ../rules/grid { Point, point }
import ../rules/layout { bobber_radius }
import ./camera { Camera }
import ./pen { Pen, draw_at, fill_oval }

// How far its middle is above the water when it's at rest, in radii.
const float_height = 0.55

pub fn middle_of(lens: Camera, place: Point) -> Point {
  lens.on_screen(place) - point(0, float_height * bobber_radius * lens.scale)
}

// `lift` is in thousandths of a full bob.
pub fn draw_bobber(pen: Pen, lens: Camera, place: Point, lift: Int) {
  draw_at(pen, lens.on_screen(place), bobber_radius * lens.scale, () => {
    pen.fill_style = "rgb(6 34 38 / 0.45)"
    fill_oval(pen, point(0, 0.1), 1.25, 0.65)

    // What's below the waterline is hidden.
    pen.begin_path()
    pen.ellipse(0, 0, 1.1, 0.5, 0, 0, tau / 2.0)
    pen.line_to(-1.1, -4)
    pen.line_to(1.1, -4)
    pen.clip()
    pen.translate(0, -float_height - 0.4 * F64(lift) / 1000.0)
    paint_float(pen)
  })
}

fn paint_float(pen: Pen) {
  pen.fill_style = "#2b2118"
  pen.fill_rect(-0.13, -1.7, 0.26, 0.9)
  pen.fill_style = "#fbf6e6"
  fill_oval(pen, point(0, -1.7), 0.26, 0.26)
  fill_oval(pen, point(0, 0), 1, 1)
  pen.fill_style = "#e8432b"
  pen.begin_path()
  pen.ellipse(0, 0, 1, 1, 0, tau / 2.0, tau)
  pen.ellipse(0, 0, 1, 0.25, 0, 0, tau / 2.0)
  pen.fill()
  pen.fill_style = "rgb(255 255 255 / 0.7)"
  fill_oval(pen, point(-0.4, -0.5), 0.24, 0.14, turn: -0.7)
}
