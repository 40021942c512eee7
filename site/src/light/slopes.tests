import ../rules/grid { point }
import ../rules/water { Depth }

test "slopes point uphill, away from a splash's dent and then toward its rebound" {
  (steps, outward) = each((4, 1), (10, -1))
  square = Grid { columns: 20, rows: 20 }
  var surface = Water(square, List.filled(400, Depth(64))), slopes = List.filled(1600, Slope {})
  surface.splash(square.cell_at(point(10, 10)), 500)
  for _ in 0..steps { surface.step() }

  expect (surface.heights[212] - surface.heights[210]) * outward > 0
  measure(surface, edit slopes)
  (right, above) = (slopes[20 * 40 + 23], slopes[17 * 40 + 20])
  expect right.x * outward > 100 and right.y == 0
  expect above.y * outward < -100 and above.x == 0
}
