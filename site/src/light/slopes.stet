// The slope of the water under each pixel. Everything that the ripples do to light comes from this.
import shading { Vec2, vec2 }
import ../rules/grid { Grid }
import ../rules/water { Water }
import ./image { detail }

// The rise across two cells that counts as a slope of 1.
const unit_rise: F32 = 90_000.0

// Slopes level off toward this, or the middle of a splash would throw light across the pond.
const steepest: F32 = 1.6

pub fn flat(grid: Grid) -> List<Vec2> { List.filled(grid.size() * detail * detail, vec2(0, 0)) }

// Each slope points uphill.
pub fn measure(water: Water, edit slopes: [Vec2]) {
  Grid { columns, rows } = water.grid
  width = columns * detail
  for row in 1..rows - 1 {
    for column in 1..columns - 1 {
      cell = row * columns + column
      rise = vec2(rise_across(water, cell, 1), rise_across(water, cell, columns)) / unit_rise
      slope = rise * (steepest / (steepest * steepest + rise.length_squared()).sqrt())

      // The pixels to the left and above lie halfway to cells that have been measured.
      pixel = (row * width + column) * detail
      slopes[pixel] = slope
      slopes[pixel - 1] = (slope + slopes[pixel - 2]) * 0.5
      slopes[pixel - width] = (slope + slopes[pixel - 2 * width]) * 0.5
      slopes[pixel - width - 1] = (slopes[pixel - 1] + slopes[pixel - 2 * width - 1]) * 0.5
    }
  }
}

// Dry cells have no surface to measure from.
inline fn rise_across(water: Water, cell: Size, stride: Size) -> F32 {
  if water.depths[cell] == 0 { return 0.0 }
  before = if water.depths[cell - stride] > 0 { cell - stride } else { cell }
  after = if water.depths[cell + stride] > 0 { cell + stride } else { cell }
  F32(water.heights[after] - water.heights[before])
}
