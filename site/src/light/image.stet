// A picture that lies over the pond, with a few pixels to each cell.
import shading { Rgb, Vec2, black, vec2 }
import ../rules/grid { Grid, Point }
import ./color { Color }
import ./slopes { Slope }

// The pixels along each side of a cell. Even pixels are at the middles of cells, and odd ones are
// halfway between.
pub const detail = 2

pub type Extent = Int where 2 <= it <= 640 * detail

pub data Image { width: Extent, height: Extent, pixels: List<Color> }

pub fn Image.new(grid: Grid) -> Image {
  (width, height) = (grid.columns * detail, grid.rows * detail)
  Image { width, height, pixels: List.filled(width * height, Color(black)) }
}

pub fn in_pixels(place: Point) -> Vec2 { place.to_f32() * F32(detail) }

// Gives each pixel a new color, from its position and its old one.
pub fn Image.repaint(edit self, color_at: fn(Vec2, Rgb) -> Rgb) {
  @repaint_near(vec2(0, 0), F32(max(@width, @height)), color_at)
}

pub fn Image.repaint_near(edit self, center: Vec2, reach: F32, color_at: fn(Vec2, Rgb) -> Rgb) {
  var pixels = replace(edit @pixels, [])
  @each_near(center, reach, (pixel, at) => pixels[pixel] = Color(color_at(at, pixels[pixel].rgb())))
  @pixels = pixels
}

// Visits a square of pixels, with the number and the position of each.
pub fn Image.each_near(self, center: Vec2, reach: F32, visit: fn(Size, Vec2)) {
  (first, last) = (center - reach, center + reach + 1.0)
  for y in first.y.to_int_clamped(0, @height)..last.y.to_int_clamped(0, @height) {
    for x in first.x.to_int_clamped(0, @width)..last.x.to_int_clamped(0, @width) {
      visit(y * @width + x, vec2(F32(x), F32(y)))
    }
  }
}

// A position among four pixels: the top left one, and how many 256ths it is past that.
pub data Between { first: Size, across: Int, down: Int }

// The position that's `reach` times a slope away from a pixel. Past the end of one row it runs on
// into the next, which the pond's dry rim hides.
pub inline fn Image.deflect(self, pixel: Size, slope: Slope, reach: i8) -> Between {
  (x, y) = (Int(slope.x) * reach, Int(slope.y) * reach)
  first = pixel + (y >> 8) * @width + (x >> 8)
  Between { first: max(min(first, @pixels.size - @width - 2), 0), across: x & 255, down: y & 255 }
}

pub inline fn Image.sample(self, at: Between) -> Color {
  upper = @pixels[at.first].mix(@pixels[at.first + 1], at.across)
  lower = @pixels[at.first + @width].mix(@pixels[at.first + @width + 1], at.across)
  upper.mix(lower, at.down)
}

// Repaints a cell's pixels from a value that's kept for each cell, such as its depth. `values`
// begins with the one to use, which is blended toward its neighbors, so that edges don't show as
// steps.
pub inline fn Image.repaint_cell(
  edit self,
  cell: Size,
  values: [F64],
  color_of: fn(F32, Rgb) -> Rgb,
) {
  columns = @width / detail
  first = (cell / columns * @width + cell % columns) * detail
  for down in 0..detail {
    for across in 0..detail {
      edit pixel = @pixels[first + down * @width + across]
      value = (values[0] + values[down * columns + across]) / 2.0
      pixel = Color(color_of(F32(value), pixel.rgb()))
    }
  }
}
