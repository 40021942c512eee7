// Which way round a pond is on the screen. Its marks are always made and kept as it was built, so
// no number of turns can change them.
import ./grid { Grid, Point }

pub data Facing { built: Grid, is_turned: Bool }

// The grid as it lies on the screen.
pub fn Facing.grid(self) -> Grid {
  if @is_turned { @built.turned() } else { @built }
}

// Where a place on the screen is in the pond as it was built.
pub fn Facing.as_built(self, place: Point) -> Point {
  if @is_turned { @grid().turn(place) } else { place }
}

pub fn Facing.is_turn_of(self, other: Facing) -> Bool {
  @built == other.built and @is_turned != other.is_turned
}
