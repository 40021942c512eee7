import ./grid { Side }
import ./water { Water }

const small = Grid { columns: 121, rows: 101 }

fn built(marks: [Mark]) -> Terrain { Terrain(Layout { grid: small, marks }) }

fn depths_along_middle(terrain: Terrain, columns: [Int]) -> List<Int> {
  depths = terrain.depths()
  columns.map(column => Int(depths[50 * small.columns + column]))
}

const middle_stone = Mark.stone(Stone { center: point(60, 50), radius: 10 })

fn down_the_middle(brush: Brush) -> Mark { :stroke(brush, [point(60, 0), point(60, 100)]) }

test "an empty pond of any shape is deep in the middle, and has a dry rim that can't be dug away" {
  grid = Grid { columns: each(Side(90), Side(333)), rows: each(Side(80), Side(201)) }
  corner = grid.far_corner()
  dug = Mark.stroke(:dig, [point(-20, 40), point(400, 40)])
  depths = Terrain(Layout { grid, marks: [dug] }).depths()
  expect depths[grid.cell_at(corner / 2.0)] == 64
  for cell, depth in depths {
    place = grid.place_of(cell)
    expect depth == 0 or (0.0 < place.x < corner.x and 0.0 < place.y < corner.y)
  }
}

test "stones and banks are dry, and shallows slope up to a shelf" {
  expect depths_along_middle(built([middle_stone]), [49, 50, 70, 71]) == [64, 0, 0, 64]
  expect depths_along_middle(built([down_the_middle(:bank)]), [55, 56, 64, 65]) == [64, 0, 0, 64]
  shelf = built([down_the_middle(:shallows)])
  expect depths_along_middle(shelf, [60, 71, 75, 79]) == [23, 23, 44, 64]
}

test "shallows don't cut through a bank" {
  crossing = Mark.stroke(:shallows, [point(30, 50), point(90, 50)])
  expect depths_along_middle(built([down_the_middle(:bank), crossing]), [50, 60]) == [23, 0]
}

test "digging clears what it touches, and leaves the rest" {
  far_stone = Stone { center: point(85, 50), radius: 6 }
  terrain = built([
    middle_stone,
    :stone(far_stone),
    down_the_middle(:shallows),
    down_the_middle(:bank),
    :stroke(:dig, [point(60, 50)]),
  ])
  expect depths_along_middle(terrain, [52, 60, 68]) == [64, 64, 64]
  expect terrain.stones == [far_stone] and terrain.footing_at(point(60, 38)) is :land(_, _)
}

test "the ground is water exactly where there's some depth, and land slopes to the water" {
  terrain = built([middle_stone, :stroke(:bank, [point(30, 0), point(30, 100)])])
  for cell, depth in terrain.depths() {
    expect (terrain.footing_at(small.place_of(cell) + 0.4) is :water) == (depth > 0)
  }

  expect terrain.footing_at(point(32, 50)) == :land(2.0, point(1, 0))
  expect terrain.footing_at(point(60, 50)).height() == 6.0
}

type Jitter = Int where -60 <= it <= 60

test "no ripple crosses a closed bank, however hastily it's drawn" (
  jitters: [(Jitter, Jitter); 4],
) {
  grid = Grid { columns: 64, rows: 64 }
  corners = [point(22, 22), point(42, 22), point(42, 42), point(22, 42)]
  path = List.filled_by(5, i => {
    (x, y) = jitters[i % 4]
    layout.Place(corners[i % 4] + point(F64(x), F64(y)) / 20.0)
  })

  var water = Water(grid, Terrain(Layout { grid, marks: [:stroke(:bank, path)] }).depths())
  water.splash(grid.cell_at(point(32, 32)), 1000)
  for _ in 0..50 { water.step() }

  expect water.heights.any(height => height != 0)
  for cell, height in water.heights {
    place = grid.place_of(cell)
    is_inside = [0, 1, 2, 3].all(i => (path[i + 1] - path[i]).cross(place - path[i]) > 0.0)
    expect is_inside or height == 0
  }
}

test "no ripple gets out from among four stones that just seem to touch" (
  shift: Jitter,
  turn: Jitter,
) {
  grid = Grid { columns: 64, rows: 64 }
  middle = point(32, 32) + F64(shift) / 60.0
  way = point((F64(turn) / 70.0).cos(), (F64(turn) / 70.0).sin())
  marks = [point(1, 1), point(1, -1), point(-1, -1), point(-1, 1)].map(corner => {
    Mark.stone(Stone {
      center: middle + corner.rotate(way) * (6.0 - layout.stone_skirt),
      radius: 6,
    })
  })

  var water = Water(grid, Terrain(Layout { grid, marks }).depths())
  water.splash(grid.cell_at(middle), 1000)
  for _ in 0..30 { water.step() }

  expect water.heights.count(height => height != 0) > 4
  for cell, height in water.heights {
    expect height == 0 or (grid.place_of(cell) - middle).length() < 6.0
  }
}

// In quarters of a cell, from beyond one edge of a grid to beyond the other.
type Quarters = Int where -40 <= it <= 280

test "wherever marks are made, they change the cells under them and no others" (
  ends: [(Quarters, Quarters); 3],
  is_bank: Bool,
) {
  grid = Grid { columns: 60, rows: 52 }
  [from, to, center] =
    ends.map(((x, y)) => point(F64(x), F64(y)) / 4.0) else panic("there are three")
  brush = if is_bank { Brush.bank } else { :shallows }
  marks: List<Mark> = [:stroke(brush, [from, to]), :stone(Stone { center, radius: 7 })]
  before = Terrain(Layout { grid }).depths()
  for cell, depth in Terrain(Layout { grid, marks }).depths() {
    place = grid.place_of(cell)
    away = plain_distance(place, from, to)
    if before[cell] == 0 or (place - center).length() <= 7.0 or (is_bank and away < 3.999) {
      expect depth == 0
    } else if away > (if is_bank { 4.001 } else { 18.5 }) {
      expect depth == before[cell]
    } else if not is_bank {
      expect 23 <= depth <= (if away <= 11.5 { 23 } else { before[cell] })
    }
  }
}

// A place is nearest to one end of a line, or else to its side.
fn plain_distance(place: Point, from: Point, to: Point) -> F64 {
  if (place - from).dot(to - from) <= 0.0 { return (place - from).length() }
  if (place - to).dot(from - to) <= 0.0 { return (place - to).length() }
  (place - from).cross(to - from).abs() / (to - from).length()
}

test "reeds are as wide as their brush, change no depth, and aren't land" {
  for under in [List<Mark>(), [down_the_middle(:shallows)], [middle_stone]] {
    (bare, reedy) = (built(under), built(under + [down_the_middle(:reeds)]))
    expect reedy.depths() == bare.depths() and reedy.shore == bare.shore
    for cell, reeds in reedy.reeds { expect (reeds > 0) == (45 < cell % small.columns < 75) }
  }
}

test "digging clears the reeds under it, and they can be planted again" {
  (reeds, dig) = (down_the_middle(:reeds), Mark.stroke(:dig, [point(60, 50)]))
  (whole, dug) = (built([reeds]), built([reeds, dig]))
  for cell, left in dug.reeds {
    away = (small.place_of(cell) - point(60, 50)).length()
    expect (left > 0) == (away > 9.0 and whole.reeds[cell] > 0)
    expect away < 16.0 or left == whole.reeds[cell]
  }

  expect built([reeds, dig, reeds]) == whole
}

fn bobber_at(x: F64, y: F64) -> Mark { :bobber(layout.Place(point(x, y))) }

test "a pond holds twelve bobbers, and none on land" {
  row = List.filled_by(13, i => bobber_at(30.0 + 5.0 * F64(i), 30))
  expect built(row[..11]).refuses_bobber(point(60, 70)) is none
  expect built(row[..12]).refuses_bobber(point(60, 70)) == :too_many
  expect built(row).bobbers == List.filled_by(12, i => Size(30 * 121 + 30 + 5 * i))

  on_land = each(point(60, 50), point(2, 2), point(-50, 900))
  expect built([middle_stone]).refuses_bobber(on_land) == :on_land
  expect built([middle_stone, bobber_at(on_land.x, on_land.y)]).bobbers.is_empty()
}

test "a stone, a bank or digging removes just the bobber under it, and shallows and reeds don't" {
  (mark, count) = each(
    (middle_stone, 1),
    (down_the_middle(:bank), 1),
    (down_the_middle(:dig), 1),
    (down_the_middle(:shallows), 2),
    (down_the_middle(:reeds), 2),
  )

  left = built([bobber_at(71, 50), bobber_at(63, 50), mark]).bobbers
  expect left.size == count and left[0] == small.cell_at(point(71, 50))
}

test "a bobber that was built over stays gone when the stone is dug away" {
  terrain = built([bobber_at(51, 50), middle_stone, :stroke(:dig, [point(68, 50)])])
  expect terrain.stones.is_empty() and terrain.bobbers.is_empty()
}

test "the marks alone tell which bobbers are left, as the ground does" (
  steps: [(Jitter, Jitter, Brush?, Bool); 12],
) {
  var plan = Layout { grid: Grid { columns: 64, rows: 64 } }, terrain = Terrain(plan)
  for (x, y, brush, is_stone) in steps {
    place = layout.Place(point(F64(x), F64(y)) / 4.0 + 32.0)
    other: Mark = if is_stone { :stone(Stone { center: place, radius: 6 }) } else { :bobber(place) }
    mark = if brush is some(chosen) { Mark.stroke(chosen, [point(20, 20), place]) } else { other }
    if mark is :bobber(_) and terrain.refuses_bobber(place) is not none { continue }
    plan.marks.push(mark)
    terrain.add(mark)
    terrain.finish_mark()
    expect plan.bobbers() == terrain.bobbers
  }
}

test "a wide pond turns clockwise, and a tall one the other way" {
  wide = Terrain(Layout {
    grid: Grid { columns: 344, rows: 156 },
    marks: [:stone(Stone { center: point(100, 50), radius: 11 }), bobber_at(240, 78)],
  }).turned()

  expect wide.grid == Grid { columns: 156, rows: 344 }
  expect wide.stones == [Stone { center: point(105, 100), radius: 11 }]
  expect wide.bobbers == [wide.grid.cell_at(point(77, 240))]

  stone = Mark.stone(Stone { center: point(50, 100), radius: 11 })
  tall = Terrain(Layout { grid: wide.grid, marks: [stone] }).turned()
  expect tall.stones == [Stone { center: point(100, 105), radius: 11 }]
}

test "a turned pond has the same water, reeds and bobbers, and turns back to what it was" (
  steps: [(Quarters, Quarters, Brush?, Bool); 8],
  is_wide: Bool,
) {
  set_time_limit(120s)
  grid = if is_wide { Grid { columns: 70, rows: 52 } } else { Grid { columns: 52, rows: 70 } }
  marks = steps.map(((x, y, brush, is_stone)) => {
    place = layout.Place(point(F64(x), F64(y)) / 4.0)
    other: Mark = if is_stone { :stone(Stone { center: place, radius: 6 }) } else { :bobber(place) }
    if brush is some(chosen) { Mark.stroke(chosen, [point(20, 20), place]) } else { other }
  })

  before = Terrain(Layout { grid, marks })
  after = before.turned()
  depths = after.depths()
  for cell, depth in before.depths() {
    (column, row) = (cell % grid.columns, cell / grid.columns)
    moved = if is_wide { column * 52 + 51 - row } else { (51 - column) * 70 + row }
    expect depths[moved] == depth and after.reeds[moved] == before.reeds[cell]
    expect after.bobbers.has(moved) == before.bobbers.has(cell)
  }

  expect after.turned() == before
}

test "a pond still turns with a stone that was saved as far away as can be" {
  far = Mark.stone(Stone { center: point(60, -10_000), radius: 30 })
  expect built([far, middle_stone]).turned() == built([middle_stone]).turned()
}
