import ./grid { Point, point }

// A tank with a dry rim, whose depth elsewhere is given for each place.
fn tank(grid: Grid, depth_at: fn(Point) -> Depth) -> Water {
  corner = grid.far_corner()
  Water(grid, List.filled_by(grid.size(), cell => {
    place = grid.place_of(cell)
    if 0.0 < place.x < corner.x and 0.0 < place.y < corner.y { depth_at(place) } else { Depth(0) }
  }))
}

fn height_at(water: Water, place: Point) -> Int { water.heights[water.grid.cell_at(place)] }

// The height at one place after each step that follows a splash at another.
fn record(
  take water: Water,
  from: Point,
  at: Point,
  steps: Size,
  strength: Strength = 500,
) -> List<Int> {
  water.splash(water.grid.cell_at(from), strength)
  List.filled_by(steps, _ => {
    water.step()
    height_at(water, at)
  })
}

fn tallest(heights: [Int]) -> Int { heights.map(height => height.abs()).max() else 0 }

// The step at which the middle of a train of ripples passes.
fn arrival(heights: [Int]) -> F64 {
  var weighted = 0.0, total = 0.0
  for step, height in heights {
    weighted += F64(step * height * height)
    total += F64(height * height)
  }

  weighted / total
}

test "ripples travel at the square root of the depth" {
  (depth, cells_per_step) =
    each((Depth(64), 0.5), (Depth(36), 0.375), (Depth(25), 0.3125), (Depth(23), 0.2997))
  water = tank(Grid { columns: 200, rows: 8 }, place => if place.y == 3.0 { depth } else { 0 })
  near = arrival(record(water, point(1, 3), point(20, 3), 450))
  far = arrival(record(water, point(1, 3), point(80, 3), 450))

  // On a grid, short ripples lag a little behind the ideal.
  expect 0.92 * cells_per_step < 60.0 / (far - near) <= cells_per_step
}

test "rings spread at that speed in every direction, from the shallows' depth to the deepest" {
  set_time_limit(120s)
  (depth, cells_per_step) = each((Depth(23), 0.2997), (Depth(44), 0.4146), (Depth(64), 0.5))
  var water = tank(Grid { columns: 161, rows: 161 }, _ => depth)
  middle = point(80, 80)
  water.splash(water.grid.cell_at(middle), 500)

  // These are along the grid, across its corners and in between, on each of its four sides.
  ways = [point(1, 0), point(0, 1), point(-1, 0), point(0, -1)].flat_map(side => {
    [point(15, 0), point(13, 6), point(10, 10), point(6, 13)].map(way => way.rotate(side))
  })

  var near = ways.map(_ => List<Int>()), far = ways.map(_ => List<Int>())
  for _ in 0..(45.0 / cells_per_step).to_int_clamped() + 135 {
    water.step()
    for i, way in ways {
      near[i].push(height_at(water, middle + way))
      far[i].push(height_at(water, middle + way * 3.0))
    }
  }

  for i, way in ways {
    speed = 2.0 * way.length() / (arrival(far[i]) - arrival(near[i]))
    expect 0.92 * cells_per_step < speed <= cells_per_step
  }
}

test "one ripple changes speed where the depth changes" {
  set_time_limit(120s)
  (wide, tall) = (Grid { columns: 300, rows: 8 }, Grid { columns: 8, rows: 300 })
  (grid, end, way) = each(
    (wide, point(0, 3), point(1, 0)),
    (wide, point(299, 3), point(-1, 0)),
    (tall, point(3, 0), point(0, 1)),
    (tall, point(3, 299), point(0, -1)),
  )

  water = tank(grid, place => {
    if (place - end).cross(way) != 0.0 { return 0 }
    Depth((164.0 - (place - end).dot(way)).to_int_clamped(25, 64))
  })

  times = [20.0, 80.0, 150.0, 210.0].map(along => {
    arrival(record(water, end + way, end + way * along, 750))
  })

  expect 120.0 < times[1] - times[0] < 126.0
  expect 192.0 < times[3] - times[2] < 209.0
}

test "a splash that's twice as strong makes ripples twice as high" {
  water = tank(Grid { columns: 60, rows: 60 }, _ => 64)
  soft = tallest(record(water, point(30, 30), point(40, 30), 80, strength: 200))
  hard = tallest(record(water, point(30, 30), point(40, 30), 80, strength: 400))
  expect soft > 1000 and (hard - 2 * soft).abs() < soft / 100
}

test "a wall one cell thick stops every ripple, even on a slant, and one gap lets them in" {
  has_gap = each(false, true)
  water = tank(Grid { columns: 30, rows: 30 }, place => {
    if place.x == place.y and not (has_gap and place.x == 15.0) { 0 } else { 64 }
  })

  behind = tallest(record(water, point(11, 10), point(10, 11), 300))
  expect if has_gap { behind > 1000 } else { behind == 0 }
}

test "the roughest water fades by itself, before the minute that would cut it short" (
  depths: [Depth; 7],
) {
  var water = tank(Grid { columns: 8, rows: 8 }, place => {
    depths[(place.x + 3.0 * place.y).to_int_clamped() % 7]
  })

  for _ in 0..10 { water.splash(water.grid.cell_at(point(5, 5)), 1000) }
  expect not water.is_still()
  for _ in 0..55 * steps_per_second { water.step() }
  expect water.is_still() and water.heights.all(height => height == 0)
}

test "a splash adds no water, even to a puddle of one cell" {
  puddle = tank(Grid { columns: 8, rows: 8 }, place => if place == point(4, 4) { 64 } else { 0 })
  heights = record(puddle, point(4, 4), point(4, 4), 2 * steps_per_second, strength: 100)
  expect tallest(heights[130..]) < tallest(heights) / 50
}

test "reeds lower a ripple by their share at each step, and don't change its speed" {
  var water = tank(Grid { columns: 200, rows: 8 }, place => if place.y == 3.0 { 64 } else { 0 })
  water.splash(water.grid.cell_at(point(1, 3)), 500)
  for _ in 0..130 { water.step() }

  var reedy = copy water
  reedy.plant(List.filled(water.grid.size(), Reeds(4)))
  for _ in 0..44 {
    water.step()
    reedy.step()
  }

  // 252/256 to the 44th power is a half.
  peak = tallest(water.heights.map(height => Int(height)))
  expect peak > 100_000
  for cell, height in water.heights { expect (height - 2 * reedy.heights[cell]).abs() < peak / 200 }
}

test "however reeds are scattered, the water fades by itself" (reeds: [Reeds; 7]) {
  var water = tank(Grid { columns: 8, rows: 8 }, _ => 64)
  water.plant(List.filled_by(64, cell => reeds[cell * 3 % 7]))
  water.splash(water.grid.cell_at(point(5, 5)), 1000)
  for _ in 0..55 * steps_per_second { water.step() }
  expect water.is_still()
}
