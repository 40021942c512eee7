// The pond is divided into square cells, and every length in the rules is counted in them.
import vectors

// A place on the pond, or a direction. x runs to the right, and y toward the viewer.
pub type Point = vectors.Vec2<F64>

pub fn point(x: F64, y: F64) -> Point { vectors.vec2(x, y) }

pub type Side = Int where 8 <= it <= 640

// Cells are numbered row by row. A cell's middle is at its column and row.
pub data Grid { columns: Side, rows: Side }

pub fn Grid.size(self) -> Size { @columns * @rows }

// The middle of the last cell.
pub fn Grid.far_corner(self) -> Point { point(F64(@columns - 1), F64(@rows - 1)) }

pub fn Grid.place_of(self, cell: Int) -> Point { point(F64(cell % @columns), F64(cell / @columns)) }

// The cell that's nearest to a place, even if that's off the grid.
pub fn Grid.cell_at(self, place: Point) -> Size {
  claim result < @size()

  column = place.x.round().to_int_clamped(0, @columns - 1)
  row = place.y.round().to_int_clamped(0, @rows - 1)
  row * @columns + column
}
