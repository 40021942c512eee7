// Paints the water, a pixel at a time.
import ../rules/balloon { Balloon }
import ../rules/terrain { Terrain }
import ../rules/water { Water }
import ./bed
import ./color { Color, whole }
import ./image { Image, detail }
import ./reflection { mirror_shift }
import ./sky
import ./slopes { Slope }
import ./sunlight

// How many pixels a slope of 1 shifts the view of the bed.
const refraction = 3

// These are kept between frames, to save making them again.
pub type Painter {
  dry_bed: Image,
  wet_bed: Image,
  tinted_depths: List<F64>,
  in_sight: List<(Size, Size)> = [],
  open_sky: Image,
  mirror: Image,
  slopes: List<Slope>,
  light: List<i32>,
}

pub fn Painter.new(terrain: Terrain) -> Painter {
  (dry_bed, open_sky) = (bed.pebbled(terrain.grid), sky.clouded(terrain.grid))
  var painter = Painter {
    wet_bed: dry_bed,
    tinted_depths: List.filled(terrain.bed.size, 0.0),
    mirror: open_sky,
    slopes: List.filled(dry_bed.pixels.size, Slope {}),
    light: List.filled(dry_bed.pixels.size, i32(0)),
    dry_bed,
    open_sky,
  }

  painter.reshape(terrain)
  painter
}

pub fn Painter.reshape(edit self, terrain: Terrain) {
  bed.submerge(@dry_bed, @tinted_depths, terrain, edit @wet_bed)
  @tinted_depths = terrain.bed
  @in_sight = spans_in_sight(terrain)
  @mirror = sky.with_land(@open_sky, terrain)
}

// Each row's pixels from one shore to the other. The lawn hides the rest, so they aren't painted.
fn spans_in_sight(terrain: Terrain) -> List<(Size, Size)> {
  columns = terrain.grid.columns
  var spans = List<(Size, Size)>()
  for y in 1..terrain.grid.rows * detail - 1 {
    shores = terrain.shore[y / detail * columns..][..columns]
    first = shores.find_where(shore => shore > -2.0) else continue
    last = shores.find_last_where(shore => shore > -2.0) else first
    spans.push(((y * columns + first) * detail, (y * columns + last + 1) * detail))
  }

  spans
}

// Returns four bytes for each pixel, which are red, green, blue and alpha.
pub fn Painter.paint(edit self, water: Water, balloon: Balloon) -> List<u8> {
  slopes.measure(water, edit @slopes)
  sunlight.gather(@slopes, @wet_bed, edit @light)
  sunlight.even_out_calm(water, @slopes, edit @light)
  reflection.cast_shadow(balloon, @wet_bed, @slopes, edit @light)

  var bytes = List.filled(4 * @slopes.size, u8(0))
  for (start, end) in @in_sight {
    for pixel in start..end { bytes.store_le32(4 * pixel, @color_at(pixel).opaque()) }
  }

  reflection.reflect(balloon, @mirror, @slopes, (pixel, skin, share) => {
    under = Color.from_opaque(bytes.load_le32(4 * pixel))
    bytes.store_le32(4 * pixel, under.mix(skin, share).opaque())
  })

  bytes
}

// Water that tilts away from the viewer mirrors more of the sky.
inline fn Painter.color_at(self, pixel: Size) -> Color {
  slope = @slopes[pixel]
  below = @wet_bed.sample(@wet_bed.deflect(pixel, slope, refraction))
  above = @mirror.pixels[@mirror.deflect(pixel, slope, mirror_shift).first]
  sunlight.shine(@light, pixel, @mirror.width, below).plus(above.scaled(whole + Int(slope.y)))
}
