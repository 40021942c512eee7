import ../rules/grids { sideways_grid, upright_grid, usual_grid }

type Pixels = Int where 0 <= it <= 8000

test "the pond fits any window, and a pixel leads back to its place" (
  width: Pixels,
  height: Pixels,
) {
  window = point(F64(width), F64(height))
  grid = grid_for(window)
  expect grid.columns > 30 and grid.rows > 30
  camera = Camera(grid, window)
  corner = camera.on_screen(grid.far_corner())
  expect camera.origin.x >= -0.001 and corner.x <= max(window.x, 100.0) + 0.001
  expect camera.origin.y >= 0.0 and corner.y <= max(window.y, 200.0)
  expect (camera.on_water(camera.on_screen(point(30, 70))) - point(30, 70)).length() < 1e-6
}

test "a higher balloon is always drawn higher, and at its true height away from the far bank" {
  camera = Camera { origin: point(0, 0), scale: 1 }
  row = each(15.0, 40.0, 115.0)
  drawn = List.filled_by(55, height => {
    camera.center_of(Balloon { place: point(50, row), height: F64(height) }).y
  })

  for height in 1..55 {
    expect drawn[height] < drawn[height - 1]
    if height <= 5 or row == 115.0 {
      expect (drawn[0] - drawn[height] - 0.8 * F64(height)).abs() < 1e-9
    }
  }
}

// Turned, its cells are 736 / 301.4 pixels wide, and that's 1.25 times 670.07 / 343.
test "a turn has to make the cells a quarter larger" {
  expect gains_by_turning(sideways_grid, point(670, 800))
    and not gains_by_turning(sideways_grid, point(671, 800))
  expect not gains_by_turning(sideways_grid, point(800, 390))
  expect gains_by_turning(upright_grid, point(800, 390))
}

test "the usual window and a phone's give the grids that the tests share" {
  windows = [point(1280, 800), point(800, 390), point(390, 800)]
  expect windows.map(grid_for) == [usual_grid, sideways_grid, upright_grid]
}
