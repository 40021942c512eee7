import ./grid { Grid, Point, point }
import ./layout { Layout, Mark, Stone }
import ./water { steps_per_second }

const small = Grid { columns: 72, rows: 56 }
const middle = point(36, 28)
const stone = Mark.stone(Stone { center: middle, radius: 10 })

fn terrain_with(marks: [Mark]) -> Terrain { Terrain(Layout { grid: small, marks }) }

fn dropped(height: F64, place: Point = middle) -> Balloon {
  Balloon { place, height, is_flying: true }
}

// Returns the splashes that were made meanwhile.
fn run(edit pond: Pond, seconds: Int) -> List<Splash> {
  var splashes = List<Splash>()
  for _ in 0..seconds * steps_per_second {
    if pond.step() is some(splash) { splashes.push(splash) }
  }

  splashes
}

test "each touch of the water makes one splash, and each is smaller than the last" {
  var pond = Pond(terrain_with([]), dropped(30.0)), strengths = List<Int>()
  while pond.balloon.is_flying {
    splash = pond.step()
    expect (splash is not none) == (pond.balloon.height == 0.0)
    if splash is some(made) { strengths.push(made.strength) }
  }

  // With no air, a fall of 30 would end at sqrt(2 × 90 × 30), which is 73. The air takes a tenth.
  expect 650 < strengths[0] < 680 and strengths.size >= 4
  for i in 1..strengths.size { expect strengths[i] < strengths[i - 1] }
}

test "a bounce on a stone makes no splash, and the balloon ends up in the water" {
  var pond = Pond(terrain_with([stone]), dropped(20.0))
  expect run(edit pond, 1).is_empty() and pond.water.is_still() and pond.balloon.height > 6.0
  _ = run(edit pond, 5)
  expect pond.terrain.ground_at(pond.balloon.place) is :water
}

test "a balloon falls in when its stone is taken away" {
  var pond = Pond(terrain_with([stone]), Balloon { place: middle, height: 6.0 })
  pond.reshape(terrain_with([]))
  expect 300 < run(edit pond, 1)[0].strength < 330
}

test "a stone that's dropped on a splash smothers it" {
  var pond = Pond(terrain_with([]), dropped(30.0))
  _ = run(edit pond, 1)
  pond.reshape(terrain_with([stone]))
  expect pond.water.splashes.is_empty() and pond.water.heights[small.cell_at(middle)] == 0
}

test "an aimed bat comes down where it was aimed" {
  target = each(point(20, 22), point(50, 36))
  var pond = Pond(terrain_with([]), dropped(each(0.0, 25.0, 50.0)))
  pond.balloon.bat_toward(target)
  expect run(edit pond, 2)[0].cell == small.cell_at(target)
}

test "waves nudge a floating balloon the way that they're going, and make no splash" {
  way = each(point(1, 0), point(-1, 0), point(0, 1), point(0, -1))
  var pond = Pond(Terrain(Layout { grid: Grid { columns: 110, rows: 110 } }), Balloon {
    place: point(55, 55),
  })

  pond.water.splash(pond.water.grid.cell_at(point(55, 55) - way * 12.0), 700)
  expect run(edit pond, 1).is_empty()
  moved = pond.balloon.place - point(55, 55)
  expect moved.dot(way) > 1.0 and moved.cross(way).abs() < 0.1
}

test "a floating balloon bounces off a bank" {
  bank = Mark.stroke(:bank, [point(45, 0), point(45, 55)])
  var pond = Pond(terrain_with([bank]), Balloon { place: middle, drift: point(30, 0) })
  _ = run(edit pond, 1)
  expect pond.balloon.place.x < 40.0 and pond.balloon.drift.x < 0.0
}

test "left alone, the pond becomes a mirror and the balloon stops" {
  set_time_limit(120s)
  var pond = Pond(terrain_with([]), dropped(45.0))
  pond.balloon.bat(point(0.7, 0.3))
  _ = run(edit pond, 45)
  expect pond.is_still() and pond.water.heights.all(height => height == 0)
}

type Swing = Int where -4 <= it <= 4
const stony = terrain_with([stone])

test "however it's batted, the balloon stays in sight, lands under the top speed, and comes to rest" (
  bats: [(Swing, Swing, u8); 8],
) {
  var balloon = Balloon { place: point(20, 28) }
  for (x, y, steps) in bats {
    balloon.bat(point(F64(x), F64(y)))
    for _ in 0..steps { fly(edit balloon) }
  }

  for _ in 0..15 * steps_per_second { fly(edit balloon) }
  expect not balloon.is_flying
}

fn fly(edit balloon: Balloon) {
  balloon.glide(stony, point(0, 0))
  speed = balloon.fall(stony.ground_at(balloon.place).height()) else 0.0
  expect speed < 100.0 and 0.0 <= balloon.height < 50.0
  expect small.keep_inside(balloon.place, margin: 10.0) == balloon.place
}

test "its own waves come back from a bank, and push it away" {
  set_time_limit(120s)
  start = point(75, 75)
  layout = Layout {
    grid: Grid { columns: 150, rows: 150 },
    marks: [:stroke(:bank, [point(105, 0), point(105, 149)])],
  }

  var pond = Pond(Terrain(layout), dropped(2.0, place: start))
  expect run(edit pond, 2).size == 1
  expect pond.balloon.place.x < start.x - 1.0
}

test "a long throw slows down when it lands" {
  var balloon = Balloon { ..dropped(0.1), climb: -50, drift: point(0, 200) }
  expect balloon.fall(0.0) is not none and balloon.drift == point(0, 42)
}

test "a balloon that comes down on the lawn rolls back to the water" {
  terrain = Terrain(Layout { grid: Grid { columns: 200, rows: 140 } })
  var balloon = dropped(10.0, place: point(each(15.0, 184.0), each(15.0, 124.0)))
  expect terrain.ground_at(balloon.place) is not :water
  for _ in 0..10 * steps_per_second {
    balloon.glide(terrain, point(0, 0))
    _ = balloon.fall(terrain.ground_at(balloon.place).height())
  }

  expect terrain.ground_at(balloon.place) is :water
}
