import math { tau }
import ../rules/grid { Grid }

const side = 48

// The light along the middle row, under water whose slope depends on the column.
fn light_under(slope_at: fn(F64) -> F64) -> List<i32> {
  slopes = List.filled_by(side * side, pixel => Slope {
    x: i16((256.0 * slope_at(F64(pixel % side))).to_int_clamped()),
  })

  var light = List.filled(side * side, i32(9))
  gather(slopes, Image(Grid { columns: 24, rows: 24 }), edit light)
  light[24 * side..25 * side]
}

test "flat water lights the bed evenly" { expect light_under(_ => 0.0).all(light => light == 256) }

test "a crest gathers light from under the troughs, and none is made or lost" {
  // There's a crest at column 24, and troughs at 12 and 36.
  row = light_under(x => -0.25 * (tau * x / 24.0).sin())
  expect row[24] > 512 and row[11..=13].sum() < 2 * 256 and row[35..=37].sum() < 2 * 256
  expect row.sum() == side * 256
}
