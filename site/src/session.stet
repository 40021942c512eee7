// The pond that's on the page.
import ./drawing/camera { Camera, grid_for }
import ./rules/balloon { Balloon }
import ./rules/grid { Point, point }
import ./rules/layout { Layout }
import ./rules/terrain { Terrain }
import ./tank { Tank }

pub var window_size = measure_window()
pub var ground = Terrain(Layout { grid: grid_for(measure_window()) })

pub live lens = Camera(@ground.grid, @window_size)

fn measure_window() -> Point {
  (width, height) = Window.size()
  point(F64(width), F64(height))
}

task follow_window {
  loop {
    await Window.wait_for(["resize"])
    @window_size = measure_window()
  }
}

pub fn new_tank() -> Tank {
  Tank(@ground, Balloon { place: @ground.grid.far_corner() / 3.0, height: 30, is_flying: true })
}
