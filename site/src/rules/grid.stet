// The pond is divided into square cells, and every length in the rules is counted in them.
import json { Json }
import vectors

// A place on the pond, or a direction. x runs to the right, and y toward the viewer.
pub type Point = vectors.Vec2<F64>

pub fn point(x: F64, y: F64) -> Point { vectors.vec2(x, y) }

pub type Side = Int where 8 <= it <= 640

// Cells are numbered row by row. A cell's middle is at its column and row.
pub data Grid { columns: Side, rows: Side }
pub Grid is Json

pub fn Grid.size(self) -> Size { @columns * @rows }

// The middle of the last cell.
pub fn Grid.far_corner(self) -> Point { point(F64(@columns - 1), F64(@rows - 1)) }

pub fn Grid.place_of(self, cell: Int) -> Point { point(F64(cell % @columns), F64(cell / @columns)) }

// The cell that's nearest to a place, even if that's off the grid.
pub fn Grid.cell_at(self, place: Point) -> Size {
  claim result < @size()
  claim if 0.0 <= place.x <= F64(@columns - 1) and 0.0 <= place.y <= F64(@rows - 1) {
    (F64(result % @columns) - place.x).abs() <= 0.501
      and (F64(result / @columns) - place.y).abs() <= 0.501
  }

  column = place.x.round().to_int_clamped(0, @columns - 1)
  row = place.y.round().to_int_clamped(0, @rows - 1)
  row * @columns + column
}

// The nearest place that's at least `margin` inside the grid's edges.
pub fn Grid.keep_inside(self, place: Point, margin: F64 = 0.0) -> Point {
  place.min(@far_corner() - margin).max(point(margin, margin))
}

pub fn Grid.turned(self) -> Grid { Grid { columns: @rows, rows: @columns } }

// Where a place is after a quarter turn. A wide grid turns clockwise and a tall one the other way,
// so a second turn undoes the first.
pub fn Grid.turn(self, place: Point) -> Point {
  corner = @far_corner()
  if @columns > @rows {
    point(corner.y - place.y, place.x)
  } else {
    point(place.y, corner.x - place.x)
  }
}

// The same for a cell, with no rounding.
pub fn Grid.turn_cell(self, cell: Size) -> Size {
  require cell < @size()

  // A wide grid's left end goes to the top and its far side to the right. A tall one's far end goes
  // to the left and its left side to the bottom.
  claim result < @size()
  claim (result % @rows, result / @rows)
    == if @columns > @rows {
      (@rows - 1 - cell / @columns, cell % @columns)
    } else {
      (cell / @columns, @columns - 1 - cell % @columns)
    }

  (column, row) = (cell % @columns, cell / @columns)
  if @columns > @rows {
    column * @rows + (@rows - 1 - row)
  } else {
    (@columns - 1 - column) * @rows + row
  }
}

// So no two cells turn to the same one, and none is lost.
pub proof fn cell_turns_back(grid: Grid, cell: Size) {
  require grid.columns != grid.rows, cell < grid.size()

  claim grid.turned().turn_cell(grid.turn_cell(cell)) == cell
}

// Visits each cell that's within `reach` of the line between two places, with its distance from
// that line.
pub fn Grid.each_near(self, from: Point, to: Point, reach: F64, visit: fn(Size, F64)) {
  first = @cell_at(from.min(to) - reach)
  last = @cell_at(from.max(to) + reach)
  for row in first / @columns..=last / @columns {
    for column in first % @columns..=last % @columns {
      distance = distance_to_line(point(F64(column), F64(row)), from, to)
      if distance <= reach { visit(row * @columns + column, distance) }
    }
  }
}

pub fn distance_to_line(place: Point, from: Point, to: Point) -> F64 {
  (place - from - (to - from) * share_along(place, from, to)).length()
}

// Where a line is nearest to a place, from 0 at its start to 1 at its end.
pub fn share_along(place: Point, from: Point, to: Point) -> F64 {
  line = to - from
  ((place - from).dot(line) / max(line.length_squared(), 1e-9)).clamp(0.0, 1.0)
}
