// The slope of the water under each pixel. Everything that the ripples do to light comes from this.
import shading { Vec2, vec2 }
import ../rules/grid { Grid }
import ../rules/water { Water, full_depth }
import ./color { whole }
import ./image { detail }

// Past this rise across two cells, the slope levels off toward 1. Otherwise the middle of a splash
// would throw light across the pond.
const steep_rise: F32 = 38_000.0

// It points uphill, and is in 256ths.
pub data Slope { x: i16 = 0, y: i16 = 0 }

inline fn halfway(a: Slope, b: Slope) -> Slope {
  Slope { x: (a.x + b.x) >> 1, y: (a.y + b.y) >> 1 }
}

pub fn Slope.vector(self) -> Vec2 { vec2(F32(@x), F32(@y)) / F32(whole) }

pub fn measure(water: Water, edit slopes: [Slope]) {
  Grid { columns, rows } = water.grid
  width = columns * detail
  for row in 1..rows - 1 {
    for column in 1..columns - 1 {
      slope = slope_of(water, row * columns + column)

      // The pixels to the left and above lie halfway to cells that have been measured.
      pixel = (row * width + column) * detail
      slopes[pixel] = slope
      slopes[pixel - 1] = halfway(slope, slopes[pixel - 2])
      slopes[pixel - width] = halfway(slope, slopes[pixel - 2 * width])
      slopes[pixel - width - 1] = halfway(slopes[pixel - 1], slopes[pixel - 2 * width - 1])
    }
  }
}

inline fn slope_of(water: Water, cell: Size) -> Slope {
  if water.depths[cell] == 0 { return Slope {} }
  rise = vec2(rise_across(water, cell, 1), rise_across(water, cell, water.grid.columns))

  // Light has less far to stray over shallows, so a slope counts for less there.
  weight = F32(whole) * (0.2 + 0.8 * F32(water.depths[cell]) / F32(full_depth))
  eased = rise * (weight / (steep_rise * steep_rise + rise.length_squared()).sqrt())
  Slope {
    x: i16(eased.x.to_int_clamped(-whole, whole)),
    y: i16(eased.y.to_int_clamped(-whole, whole)),
  }
}

// Dry cells have no surface to measure from.
inline fn rise_across(water: Water, cell: Size, stride: Size) -> F32 {
  before = if water.depths[cell - stride] > 0 { cell - stride } else { cell }
  after = if water.depths[cell + stride] > 0 { cell + stride } else { cell }
  F32(water.heights[after] - water.heights[before])
}
