// A small picture of a pond. It's drawn straight from the marks, since working out a terrain for
// each pond in a long menu would be slow.
import browser
import ../rules/grid { Point, point }
import ../rules/layout { Brush, Layout, Place }
import ../rules/terrain { natural_shoreline }
import ./camera { squash }
import ./pen { Pen, fill_oval, pen_for }

const turf = "#5b8a3c"
const water = "#17606c"
const sand = "#b9c48f"
const rock = "#e2d9cd"
const float = "#ff4a30"

// A bobber is drawn larger than it is, or it would be a single pixel.
const float_radius = 7.0

// The bed shows through reeds.
const straw = "rgb(240 170 40 / 0.6)"

pub fn draw_miniature(canvas: HTMLCanvasElement, layout: Layout) {
  pen = pen_for(canvas)
  room = point(F64(canvas.width), F64(canvas.height))
  size = layout.grid.far_corner() * point(1, squash)
  scale = min(room.x / size.x, room.y / size.y)
  margin = (room - size * scale) / 2.0
  pen.reset_transform()
  pen.clear_rect(0, 0, room.x, room.y)
  pen.translate(margin.x, margin.y)
  pen.scale(scale, scale * squash)

  // Digging rubs out the banks and reeds so far. So they're drawn first, and the bed is slid in
  // under them.
  draw_banks_and_reeds(pen, layout)
  pen.global_composite_operation = :destination_over
  draw_bed(pen, layout)
  pen.global_composite_operation = :source_over
  draw_lawn(pen, layout)
  pen.fill_style = rock
  for stone in layout.stones() { fill_oval(pen, stone.center, stone.radius, stone.radius) }

  pen.fill_style = float
  for cell in layout.bobbers() {
    fill_oval(pen, layout.grid.place_of(cell), float_radius, float_radius / squash)
  }
}

fn draw_banks_and_reeds(pen: Pen, layout: Layout) {
  for mark in layout.marks {
    :stroke(brush, path) = mark else continue
    pen.global_composite_operation = match brush {
      :bank => :source_over
      :reeds => :destination_over
      :dig => :destination_out
      :shallows => continue
    }

    draw_stroke(pen, brush, path, if brush == :reeds { straw } else { turf })
  }
}

// Each stroke goes under those that are already drawn, so the newest comes first.
fn draw_bed(pen: Pen, layout: Layout) {
  for mark in reverse layout.marks {
    if mark is :stroke(brush, path) and brush is :shallows | :dig {
      draw_stroke(pen, brush, path, if brush == :dig { water } else { sand })
    }
  }

  pen.fill_style = water
  pen.fill_rect(0, 0, layout.grid.columns, layout.grid.rows)
}

fn draw_lawn(pen: Pen, layout: Layout) {
  pen.begin_path()
  for place in natural_shoreline(layout.grid) { pen.line_to(place.x, place.y) }

  pen.rect(-9000, -9000, 18_000, 18_000)
  pen.fill_style = turf
  pen.fill(:evenodd)
}

fn draw_stroke(pen: Pen, brush: Brush, path: [Place], color: Str) {
  // A tap's line has no length, which a browser needn't draw.
  pen.fill_style = color
  fill_oval(pen, path.first() else return, brush.radius, brush.radius)

  pen.begin_path()
  for place in path { pen.line_to(place.x, place.y) }

  pen.stroke_style = color
  pen.line_width = 2.0 * brush.radius
  pen.line_cap = :round
  pen.line_join = :round
  pen.stroke()
}
