// The cells that a stone stands on.
import ./grid { Grid, Side, point }
import ./layout { Stone }
import ./water { Depth }

// It looks only in a box around the stone, and the proof shows that this misses nothing.
pub fn dry_under(stone: Stone, grid: Grid, edit depths: [Depth]) {
  require depths.size == grid.size()

  claim every cell, depth in depths {
    depth == if stone.covers(grid.place_of(cell)) { 0 } else { old depths[cell] }
  }

  (left, right) = span(stone.center.x, stone.radius, grid.columns)
  (top, bottom) = span(stone.center.y, stone.radius, grid.rows)
  prove every cell in 0..depths.size {
    if stone.covers(grid.place_of(cell)) {
      left <= cell % grid.columns < right and top <= cell / grid.columns < bottom
    }
  } by {
    lies_in_box(stone, grid, cell % grid.columns, cell / grid.columns)
  }

  for row in top..bottom {
    invariant every cell, depth in depths {
      is_done = cell / grid.columns < row
      depth == if is_done and stone.covers(grid.place_of(cell)) { 0 } else { old depths[cell] }
    }

    for column in left..right {
      if stone.covers(point(F64(column), F64(row))) { depths[row * grid.columns + column] = 0 }
    }
  }
}

// The start and end of the rows or columns that are within reach of `middle`, with one to spare.
fn span(middle: F64, reach: F64, side: Side) -> (Size, Size) {
  ((middle - reach - 1.0).to_int_clamped(0, side), (middle + reach + 2.0).to_int_clamped(0, side))
}

spec fn is_in(at: Int, range: (Size, Size)) -> Bool { range.0 <= at < range.1 }

proof fn lies_in_box(stone: Stone, grid: Grid, column: Int, row: Int) {
  require 0 <= column < grid.columns, 0 <= row < grid.rows
  require stone.covers(point(F64(column), F64(row)))

  claim is_in(column, span(stone.center.x, stone.radius, grid.columns))
  claim is_in(row, span(stone.center.y, stone.radius, grid.rows))

  sides_are_shorter(F64(column) - stone.center.x, F64(row) - stone.center.y)
  lies_in_span(stone.center.x, stone.radius, grid.columns, column)
  lies_in_span(stone.center.y, stone.radius, grid.rows, row)
}

proof fn lies_in_span(middle: F64, reach: F64, side: Side, at: Int) {
  require 0 <= at < side, middle.abs() <= 10_000.0, 0.0 <= reach <= 30.0
  require (F64(at) - middle).abs() <= reach + 0.5

  claim is_in(at, span(middle, reach, side))
}

// Neither side of a rectangle is longer than its diagonal.
proof fn sides_are_shorter(x: F64, y: F64) {
  require x.abs() <= 20_000.0, y.abs() <= 20_000.0

  claim x.abs() <= (x * x + y * y).sqrt() + 0.25
  claim y.abs() <= (x * x + y * y).sqrt() + 0.25
}
