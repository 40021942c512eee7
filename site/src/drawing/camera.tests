type Pixels = Int where 0 <= it <= 8000

test "the pond fits any window, and a pixel leads back to its place" (
  width: Pixels,
  height: Pixels,
) {
  window = point(F64(width), F64(height))
  grid = grid_for(window)
  camera = Camera(grid, window)
  corner = camera.on_screen(grid.far_corner())
  expect camera.origin.x >= -0.001 and corner.x <= max(window.x, 100.0) + 0.001
  expect camera.origin.y >= 0.0 and corner.y <= max(window.y, 200.0)
  expect (camera.on_water(camera.on_screen(point(30, 70))) - point(30, 70)).length() < 1e-6
}
