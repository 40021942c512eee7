// The grids that tests share. camera.tests checks that these windows give them.
import ./grid { Grid }

// For a window of 1280 by 800.
pub const usual_grid = Grid { columns: 337, rows: 225 }

// For a phone's window of 800 by 390, and of 390 by 800.
pub const sideways_grid = Grid { columns: 344, rows: 156 }
pub const upright_grid = Grid { columns: 156, rows: 344 }
