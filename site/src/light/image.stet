// A picture that lies over the pond, with a few pixels to each cell.
import shading { Rgb, Vec2, black, vec2 }
import ../rules/grid { Grid, Point }

// The pixels along each side of a cell. Pixel 0 is at the middle of cell 0.
pub const detail = 2

pub type Extent = Int where 2 <= it <= 640 * detail

pub data Image { width: Extent, height: Extent, pixels: List<Rgb> }

pub fn Image.new(grid: Grid) -> Image {
  (width, height) = (grid.columns * detail, grid.rows * detail)
  Image { width, height, pixels: List.filled(width * height, black) }
}

pub fn in_pixels(place: Point) -> Vec2 { place.to_f32() * F32(detail) }

// Gives each pixel a new color, from its position and its old one.
pub fn Image.repaint(edit self, color_at: fn(Vec2, Rgb) -> Rgb) {
  @repaint_near(vec2(0, 0), F32(max(@width, @height)), color_at)
}

pub fn Image.repaint_near(edit self, center: Vec2, reach: F32, color_at: fn(Vec2, Rgb) -> Rgb) {
  (first, last) = (center - reach, center + reach + 1.0)
  for y in first.y.to_int_clamped(0, @height)..last.y.to_int_clamped(0, @height) {
    for x in first.x.to_int_clamped(0, @width)..last.x.to_int_clamped(0, @width) {
      @pixels[y * @width + x] = color_at(vec2(F32(x), F32(y)), @pixels[y * @width + x])
    }
  }
}

// A position among four pixels: the top left one, and how far it is past that.
pub data Between { first: Size, across: F32, down: F32 }

pub inline fn between(at: Vec2, width: Extent, height: Extent) -> Between {
  x = at.x.to_int_clamped(0, width - 2)
  y = at.y.to_int_clamped(0, height - 2)
  Between { first: y * width + x, across: fraction(at.x - F32(x)), down: fraction(at.y - F32(y)) }
}

// The nearest number from 0 to 1. In Wasm this is quicker than `clamp`, which allows for NaN.
pub inline fn fraction(x: F32) -> F32 {
  if x < 0.0 { 0.0 } else if x > 1.0 { 1.0 } else { x }
}

// The color at any position, blended from the nearest pixels.
pub inline fn Image.sample(self, at: Vec2) -> Rgb {
  Between { first, across, down } = between(at, @width, @height)
  upper = @pixels[first].mix(@pixels[first + 1], across)
  lower = @pixels[first + @width].mix(@pixels[first + @width + 1], across)
  upper.mix(lower, down)
}
