// The terrain of the pond on show, with any mark that's being made, and which way it faces.
import ./built
import ./drawing/camera { gains_by_turning }
import ./rules/facing { Facing }
import ./rules/terrain { Terrain }
import ./viewport

// Marks are made in this one, which never turns.
pub var as_built = Terrain(built.design.layout)

pub var facing = suited_facing()

// This is the one that's drawn, and that the waves meet.
pub live on_screen = if @facing.is_turned { @as_built.turned() } else { @as_built }

// Where the bobbers are on the screen, less any that the mark being made has covered.
pub live bobbers = @on_screen.bobbers_afloat().map(cell => @on_screen.grid.place_of(cell))

// This goes up at each change and each turn, which is quicker to notice than comparing terrains.
pub var revision = 0

// Every change to the terrain goes through here.
pub fn change(make: fn(edit Terrain)) {
  make(edit @as_built)
  @revision += 1
}

// Makes it again from all of the marks that are built, which takes seconds in a large pond.
pub fn remake() { change(it => it = Terrain(built.design.layout)) }

pub fn turn_to_suit_window() {
  suited = suited_facing()
  if suited == @facing { return }
  @facing = suited
  @revision += 1
}

// A ready-made pond is laid out for the window instead.
fn suited_facing() -> Facing {
  grid = built.design.layout.grid
  Facing { built: grid, is_turned: built.scene is none and gains_by_turning(grid, viewport.size) }
}
