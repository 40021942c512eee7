// Paints the water, a pixel at a time.
import ../rules/pond { Pond }
import ../rules/terrain { Terrain }
import ./bed
import ./image { Image, detail }
import ./slopes { Slope }
import ./sunlight

// How many pixels a slope of 1 shifts the view of the bed.
const refraction = 3

// These are kept between frames, to save making them again.
pub type Painter { dry_bed: Image, wet_bed: Image, slopes: List<Slope>, light: List<i32> }

pub fn Painter.new(terrain: Terrain) -> Painter {
  grid = terrain.grid
  var painter = Painter {
    dry_bed: bed.pebbled(grid),
    wet_bed: Image(grid),
    slopes: slopes.flat(grid),
    light: List.filled(grid.size() * detail * detail, i32(0)),
  }

  painter.reshape(terrain)
  painter
}

pub fn Painter.reshape(edit self, terrain: Terrain) {
  bed.submerge(@dry_bed, terrain, edit @wet_bed)
}

// Returns four bytes for each pixel, which are red, green, blue and alpha.
pub fn Painter.paint(edit self, pond: Pond) -> List<u8> {
  slopes.measure(pond.water, edit @slopes)
  sunlight.gather(@slopes, @wet_bed, edit @light)
  look_through(@slopes, @wet_bed, @light)
}

fn look_through(surface: [Slope], bottom: Image, light: [i32]) -> List<u8> {
  var bytes = List.filled(4 * surface.size, u8(0))
  for pixel in bottom.width..surface.size - bottom.width {
    seen = bottom.sample(bottom.deflect(pixel, surface[pixel], refraction))
    bytes.store_le32(4 * pixel, sunlight.shine(light, pixel, bottom.width, seen).opaque())
  }

  bytes
}
