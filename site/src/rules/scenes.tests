// Each scene does what its caption says.
import ./grids { sideways_grid }
import ./terrain { Terrain }
import ./water { Water }

const wide = Grid { columns: 240, rows: 165 }
const frame = Frame(wide)

// The tallest ripple that reaches each of some places, after one splash under the balloon.
fn tallest_at(layout: Layout, places: [(F64, F64)], steps: Int) -> List<Int> {
  var water = Water(wide, Terrain(layout).depths()), tallest = List.filled(places.size, 0)
  water.splash(wide.cell_at(Scene.oval.balloon(wide).place), 600)
  for _ in 0..steps {
    water.step()
    for i, (along, across) in places {
      tallest[i] = max(tallest[i], water.heights[wide.cell_at(frame.at(along, across))].abs())
    }
  }

  tallest
}

test "every scene drops its balloon on water, in a pond of any shape" {
  scene = each(Scene.all)
  shape = each(wide, Grid { columns: 120, rows: 260 }, Grid { columns: 180, rows: 180 })
  expect Terrain(scene.layout(shape)).footing_at(scene.balloon(shape).place) is :water
}

test "the sandbar focuses waves behind it" {
  set_time_limit(120s)
  focused = tallest_at(Scene.sandbar.layout(wide), [(0.65, 0.0), (0.65, 0.3)], 380)
  plain = tallest_at(Scene.open.layout(wide), [(0.65, 0.0)], 300)
  expect focused[0] > plain[0] * 3 / 2 and focused[0] > focused[1] * 2
}

test "the oval gathers a splash at its other end" {
  set_time_limit(120s)
  tallest = tallest_at(Scene.oval.layout(wide), [(0.81, 0.0), (0.3, 0.0), (0.6, 0.3)], 420)
  expect tallest[0] > 2 * tallest[1] and tallest[0] > 2 * tallest[2]
}

test "waves from the two gaps add up in the middle, and cancel beside it" {
  set_time_limit(120s)
  tallest = tallest_at(Scene.gaps.layout(wide), [(0.3, 0.0), (0.3, 0.17)], 280)
  expect tallest[0] > 5000 and tallest[0] > 2 * tallest[1]
}

test "the walled pool stays a mirror, while waves bend right around it" {
  set_time_limit(120s)
  tallest = tallest_at(Scene.pool.layout(wide), [(0.1, 0.0), (0.4, 0.0), (0.95, 0.0)], 400)
  expect tallest[..2] == [0, 0] and tallest[2] > 1000
}

test "three scenes have reeds, and bobbers that are afloat and clear of the balloon's first landing" {
  scene = each(Scene.all)
  shape =
    each(wide, Grid { columns: 155, rows: 346 }, sideways_grid, Grid { columns: 232, rows: 232 })
  terrain = Terrain(scene.layout(shape))
  expect terrain.bobbers.size == match scene {
    :sandbar | :gaps => 1
    :pair => 2
    else => 0
  }

  expect terrain.reeds.any(reeds => reeds > 0) == not terrain.bobbers.is_empty()
  for cell in terrain.bobbers {
    // The balloon is drawn beyond its place, so it can't hide what's nearer or well to one side.
    away = shape.place_of(cell) - scene.balloon(shape).place
    expect away.length() > 25.0 and (away.y > 10.0 or away.x.abs() > 25.0)
  }
}
