// Paints the water, a pixel at a time.
import shading { Rgb, Vec2, vec2 }
import ../rules/pond { Pond }
import ../rules/terrain { Terrain }
import ./bed
import ./image { Image, fraction }
import ./slopes

// How many pixels a slope of 1 shifts the view of the bed.
const refraction: F32 = 2.5

// These are kept between frames, to save making them again.
pub type Painter { dry_bed: Image, wet_bed: Image, slopes: List<Vec2> }

pub fn Painter.new(terrain: Terrain) -> Painter {
  grid = terrain.grid
  var painter = Painter {
    dry_bed: bed.pebbled(grid),
    wet_bed: Image(grid),
    slopes: slopes.flat(grid),
  }

  painter.reshape(terrain)
  painter
}

pub fn Painter.reshape(edit self, terrain: Terrain) {
  bed.submerge(@dry_bed, terrain, edit @wet_bed)
}

// Returns four bytes for each pixel, which are red, green, blue and alpha.
pub fn Painter.paint(edit self, pond: Pond) -> List<u8> {
  slopes.measure(pond.water, edit @slopes)
  (width, height) = (@wet_bed.width, @wet_bed.height)
  var bytes = List.filled(4 * width * height, u8(255))
  for y in 0..height {
    for x in 0..width {
      pixel = y * width + x
      color = @color_at(vec2(F32(x), F32(y)), @slopes[pixel])
      bytes[4 * pixel] = to_byte(color.r)
      bytes[4 * pixel + 1] = to_byte(color.g)
      bytes[4 * pixel + 2] = to_byte(color.b)
    }
  }

  bytes
}

inline fn Painter.color_at(self, at: Vec2, slope: Vec2) -> Rgb {
  @wet_bed.sample(at + slope * refraction) * (1.0 + 0.1 * slope.y)
}

inline fn to_byte(level: F32) -> u8 { u8((level * 255.0).to_int_clamped(0, 255)) }
