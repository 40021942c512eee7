// What bobbers and reeds do in the pond that a window of 1280 by 800 gives.
import ./balloon { Balloon }
import ./grid { Grid, Point, point }
import ./grids { sideways_grid, usual_grid }
import ./layout { Layout, Mark }
import ./pond { Pond }
import ./scenes { Scene, fringe }
import ./terrain { Terrain }
import ./water { steps_per_second }

// The empty pond with a stroke of reeds along its whole shoreline, and then these marks.
fn fringed(marks: [Mark]) -> Terrain {
  Terrain(Layout { grid: usual_grid, marks: [fringe(usual_grid)] + marks })
}

fn started(take terrain: Terrain) -> Pond {
  var pond = Pond(terrain, Balloon { place: point(60, 60) })
  pond.start_bobbers()
  pond
}

fn run(edit pond: Pond, steps: Int) {
  for _ in 0..steps { expect pond.step() is none }
}

// Each place's greatest height over two seconds, from 12 seconds on.
fn swings(edit pond: Pond, places: [Point]) -> List<Int> {
  run(edit pond, 12 * steps_per_second)
  var greatest = List.filled(places.size, 0)
  for _ in 0..2 * steps_per_second {
    run(edit pond, 1)
    for i, place in places {
      greatest[i] = max(greatest[i], pond.water.heights[pond.water.grid.cell_at(place)])
    }
  }

  greatest
}

test "a bobber that's set half a bob late is in step, so the pair's waves cancel in lanes" {
  set_time_limit(5m)
  pair: List<Mark> = [:bobber(point(130, 99)), :bobber(point(130, 125))]
  var pond = started(fringed(pair[..1]))
  run(edit pond, steps_per_second / 7)
  pond.reshape(fringed(pair))
  pond.start_bobbers()
  found = swings(edit pond, [point(210, 112), point(210, 84), point(210, 140)])
  expect 4 * found[1] < found[0] and 4 * found[2] < found[0]
}

test "a bobber's crests are 17 cells apart in deep water, and 10 over shallows" {
  set_time_limit(5m)

  // It goes from shore to shore, since a strip's sides would bend waves back across the crests.
  patch = List.filled_by(5, i => {
    Mark.stroke(:shallows, [point(140.0 + 20.0 * F64(i), 0), point(140.0 + 20.0 * F64(i), 224)])
  })

  (marks, apart) = each((List<Mark>(), 17), (patch, 10))
  var pond = started(fringed(marks + [:bobber(point(110, 112))]))
  run(edit pond, 12 * steps_per_second)
  row = pond.water.heights[112 * usual_grid.columns..]
  crests =
    List.filled_by(70, i => 135 + i).filter(x => row[x - 1] < row[x] and row[x] >= row[x + 1])
  expect crests.size >= 4
  for i in 1..crests.size { expect (crests[i] - crests[i - 1] - apart).abs() <= 1 }
}

test "a stroke of reeds lets little through, and sends little back" {
  set_time_limit(5m)
  bobber = Mark.bobber(point(110, 112))
  var open = started(fringed([bobber]))
  var screened = started(fringed([bobber, :stroke(:reeds, [point(170, 0), point(170, 224)])]))
  places = List.filled_by(21, i => point(125.0 + F64(i), 112)) + [point(210, 112)]
  (without, behind) = (swings(edit open, places), swings(edit screened, places))
  expect 5 * behind[21] < without[21]
  for i in 0..21 { expect 5 * (behind[i] - without[i]).abs() < without[i] }
}

test "a bobber's rings are about as high as a landing's" {
  set_time_limit(5m)
  var bobbing = started(fringed([:bobber(point(110, 112))]))
  var landing = Pond(fringed([]), Balloon { place: point(110, 112), height: 28, is_flying: true })
  var tallest = 0
  for _ in 0..3 * steps_per_second {
    _ = landing.step()
    tallest = max(tallest, landing.water.heights[usual_grid.cell_at(point(150, 112))])
  }

  swing = swings(edit bobbing, [point(150, 112)])[0]
  expect tallest / 2 < swing < 2 * tallest
}

test "a bobber's waves stay on its own side of the pool's wall, even with reeds across that" {
  set_time_limit(5m)
  is_inside = each(false, true)
  var walled = Scene.pool.layout(usual_grid)
  walled.marks.push(:bobber(point(if is_inside { 213.0 } else { 130.0 }, 112)))
  walled.marks.push(:stroke(:reeds, [point(145, 112), point(190, 112)]))
  var pond = started(Terrain(walled))
  run(edit pond, 5 * steps_per_second)
  expect not pond.water.is_still()

  // The middle of the wall is 47 cells from the middle of the pool.
  for cell, height in pond.water.heights {
    expect height == 0
      or ((usual_grid.place_of(cell) - point(212.8, 112)).length() < 47.0) == is_inside
  }
}

// The ponds of the usual window, of an upright phone and of one on its side.
const shapes = [usual_grid, Grid { columns: 157, rows: 341 }, sideways_grid]

// The place that's this many cells along a pond from its middle, and this many across.
fn from_middle(grid: Grid, along: F64, across: F64) -> Point {
  grid.far_corner() / 2.0
    + (if grid.columns > grid.rows { point(along, across) } else { point(across, along) })
}

test "in Sandbar lens, a streak swings twice as high as it does with the sandbar dug away" {
  set_time_limit(5m)
  (grid, behind) = each((shapes[0], 80.0), (shapes[1], 58.0), (shapes[2], 58.0))
  var dug = Scene.sandbar.layout(grid)
  for across in [-48.0, -32.0, -16.0, 0.0, 16.0, 32.0, 48.0].filter(it => it.abs() < 0.7 * behind) {
    dug.marks.push(:stroke(:dig, [from_middle(grid, -40, across), from_middle(grid, 62, across)]))
  }

  var lens = started(Terrain(Scene.sandbar.layout(grid))), plain = started(Terrain(dug))
  places = [0.0, 10.0, 20.0].map(further => from_middle(grid, behind + further, 0))
  (focused, without) = (swings(edit lens, places), swings(edit plain, places))
  for i in 0..3 { expect focused[i] >= 2 * without[i] }
}

test "Two gaps and Two bobbers have three beams with calm lanes between, in a pond of any shape" {
  set_time_limit(5m)
  (scene, grid) = (each(Scene.gaps, Scene.pair), each(shapes))
  var pond = started(Terrain(scene.layout(grid)))
  found = swings(edit pond, List.filled_by(81, i => from_middle(grid, 20, F64(i - 40))))
  beams =
    [found[..15], found[36..45], found[66..]].map(part => part.max() else panic("it has cells"))
  lanes = [found[15..32], found[49..66]].map(part => part.min() else panic("it has cells"))
  expect lanes.all(lane => beams.all(beam => 4 * lane < beam and beam > 5000))
}
