import ./grid { Grid, Point, point }
import ./layout { Layout, Mark, Stone }
import ./water { steps_per_second }

const small = Grid { columns: 72, rows: 56 }
const middle = point(36, 28)
const stone = Mark.stone(Stone { center: middle, radius: 10 })

fn terrain_with(marks: [Mark]) -> Terrain { Terrain(Layout { grid: small, marks }) }

fn dropped(height: F64, place: Point = middle) -> Balloon {
  Balloon { place, height, is_flying: true }
}

// Returns the splashes that were made meanwhile.
fn run(edit pond: Pond, seconds: Int) -> List<Splash> {
  var splashes = List<Splash>()
  for _ in 0..seconds * steps_per_second {
    if pond.step() is some(splash) { splashes.push(splash) }
  }

  splashes
}

test "each touch of the water makes one splash, and each is smaller than the last" {
  var pond = Pond(terrain_with([]), dropped(30.0)), strengths = List<Int>()
  while pond.balloon.is_flying {
    splash = pond.step()
    expect (splash is not none) == (pond.balloon.height == 0.0)
    if splash is some(made) { strengths.push(made.strength) }
  }

  // With no air, a fall of 30 would end at sqrt(2 × 90 × 30), which is 73. The air takes a tenth.
  expect 650 < strengths[0] < 680 and strengths.size >= 4
  for i in 1..strengths.size { expect strengths[i] < strengths[i - 1] }
}

test "a bounce on a stone makes no splash, and the balloon ends up in the water" {
  var pond = Pond(terrain_with([stone]), dropped(20.0))
  expect run(edit pond, 1).is_empty() and pond.water.is_still() and pond.balloon.height > 6.0
  _ = run(edit pond, 5)
  expect pond.terrain.footing_at(pond.balloon.place) is :water
}

test "a balloon that rolls off a stone or a bank makes one splash, on whichever side" {
  terrain = terrain_with([each(stone, Mark.stroke(:bank, [middle]))])
  angle = F64(each(0..6))
  var pond = Pond(terrain, dropped(0.0, place: middle + point(angle.cos(), angle.sin())))
  expect pond.step() is none and pond.balloon.height >= 2.0
  expect run(edit pond, 2).size == 1 and pond.terrain.footing_at(pond.balloon.place) is :water
}

test "a balloon falls in when its stone is taken away" {
  var pond = Pond(terrain_with([stone]), Balloon { place: middle, height: 6.0 })
  pond.reshape(terrain_with([]))
  expect 300 < run(edit pond, 1)[0].strength < 330
}

test "the hardest landing follows a bat that a stone lifts, and is still sized by its speed" {
  var pond = Pond(terrain_with([]), Balloon { place: middle })
  pond.bat(point(0, 0))
  pond.reshape(terrain_with([:stone(Stone { center: middle, radius: 30 })]))
  expect pond.step() is none and pond.balloon.height == 18.0
  pond.reshape(terrain_with([]))

  // It rises to about 47, from which the air slows its fall from 92 to 81.
  expect 800 < run(edit pond, 2)[0].strength < 820
}

test "a stone that's dropped on a splash smothers it" {
  var pond = Pond(terrain_with([]), dropped(30.0))
  _ = run(edit pond, 1)
  pond.reshape(terrain_with([stone]))
  expect pond.water.splashes.is_empty() and pond.water.heights[small.cell_at(middle)] == 0
}

test "a wall that's built in a running pond stops ripples, until it's taken away" {
  set_time_limit(120s)
  bank: List<Mark> = [:stroke(:bank, [point(45, 0), point(45, 55)])]
  stones = List.filled_by(6, i => Mark.stone(Stone { center: point(45, 11.0 * F64(i)), radius: 6 }))

  // The first rings are already on their way, and the balloon has more bounces to come.
  var pond = Pond(terrain_with([]), dropped(30.0, place: point(22, 28)))
  expect run(edit pond, 1).size == 1
  pond.reshape(terrain_with(each(bank, stones)))
  _ = run(edit pond, 2)
  expect has_ripples(pond, 0, 45) and not has_ripples(pond, 45, 72)
  pond.reshape(terrain_with([]))
  _ = run(edit pond, 1)
  expect has_ripples(pond, 52, 72)
}

fn has_ripples(pond: Pond, from_column: Int, to_column: Int) -> Bool {
  pond.water.heights.chunks(small.columns)
    .any(row => { row[from_column..to_column].any(height => height != 0) })
}

test "shallows that are raised in a running pond slow its ripples" {
  long = Grid { columns: 130, rows: 70 }
  var pond = Pond(Terrain(Layout { grid: long }), dropped(30.0, place: point(40, 35)))
  while pond.step() is none {}

  (near, far) = (point(50, 35), point(90, 35))
  over_deep = steps_to_reach(pond, far) - steps_to_reach(pond, near)
  sandbar = Mark.stroke(:shallows, [point(30, 35), point(100, 35)])
  pond.reshape(Terrain(Layout { grid: long, marks: [sandbar] }))
  over_shallows = steps_to_reach(pond, far) - steps_to_reach(pond, near)

  // 40 cells take 80 steps at a depth of 64, and 133 at 23.
  expect (over_deep - 80).abs() <= 5 and (over_shallows - 133).abs() <= 5
}

// The steps until the front of the first ring gets to a place.
fn steps_to_reach(take pond: Pond, place: Point) -> Int {
  for step in 0..2 * steps_per_second {
    if pond.water.heights[pond.water.grid.cell_at(place)].abs() > 500 { return step }
    _ = pond.step()
  }

  panic("no ripple got there")
}

test "an aimed bat comes down where it was aimed" {
  target = each(point(20, 22), point(50, 36))
  var pond = Pond(terrain_with([]), dropped(each(0.0, 25.0, 50.0)))
  pond.bat_toward(target)
  expect run(edit pond, 2)[0].cell == small.cell_at(target)
}

test "waves nudge a floating balloon the way that they're going, and make no splash" {
  way = each(point(1, 0), point(-1, 0), point(0, 1), point(0, -1))
  var pond = Pond(Terrain(Layout { grid: Grid { columns: 110, rows: 110 } }), Balloon {
    place: point(55, 55),
  })

  pond.water.splash(pond.water.grid.cell_at(point(55, 55) - way * 12.0), 700)
  expect run(edit pond, 1).is_empty()
  moved = pond.balloon.place - point(55, 55)
  expect moved.dot(way) > 1.0 and moved.cross(way).abs() < 0.1
}

test "a floating balloon bounces off a bank" {
  bank = Mark.stroke(:bank, [point(45, 0), point(45, 55)])
  var pond = Pond(terrain_with([bank]), Balloon { place: middle, drift: point(30, 0) })
  _ = run(edit pond, 1)
  expect pond.balloon.place.x < 40.0 and pond.balloon.drift.x < 0.0
}

test "left alone, the pond becomes a mirror and the balloon stops" {
  set_time_limit(120s)
  var pond = Pond(terrain_with([]), dropped(45.0))
  pond.bat(point(0.7, 0.3))
  _ = run(edit pond, 45)
  expect pond.is_still() and pond.water.heights.all(height => height == 0)
}

// Three stones with a hollow between them, at the middle.
const cradle = [
  Mark.stone(Stone { center: point(36, 19), radius: 11 }),
  Mark.stone(Stone { center: point(32, 31), radius: 7 }),
  Mark.stone(Stone { center: point(43.2, 33.4), radius: 11 }),
]

test "a balloon that's caught among three stones stops there, until it's freed" {
  var pond = Pond(terrain_with(cradle), Balloon { place: middle })
  expect run(edit pond, 30).is_empty() and pond.is_still()
  if each(true, false) { pond.reshape(terrain_with([stone])) } else { pond.bat(point(0.1, 0.1)) }
  expect not run(edit pond, 8).is_empty()
}

type Girth = Int where 6 <= it <= 30
type Overlap = Int where 1 <= it <= 3

test "in any hollow of stones and turf, the balloon stops or gets to the water" (
  sides: [(Girth, Overlap, Bool); 3],
) {
  set_time_limit(120s)
  ways = [point(0, -1), point(-0.8, 0.6), point(0.8, 0.6)]
  terrain = terrain_with(List.filled_by(3, i => {
    (girth, overlap, is_turf) = sides[i]
    edge = middle - ways[i] * F64(overlap)
    if is_turf {
      Mark.stroke(:bank, [
        edge + point(4, -20).rotate(ways[i]),
        edge + point(4, 20).rotate(ways[i]),
      ])
    } else {
      Mark.stone(Stone { center: edge + ways[i] * F64(girth), radius: F64(girth) })
    }
  }))

  var pond = Pond(terrain, Balloon { place: middle })
  for _ in 0..30 * steps_per_second {
    if pond.step() is not none { return }
  }

  expect pond.is_still()
}

type Spot = Int where 10 <= it <= 60

test "whatever is built under it, the balloon stops bouncing and splashing" (
  stones: [(Spot, Spot, Spot); 3],
  bank: [(Spot, Spot); 2],
) {
  set_time_limit(120s)
  var marks = stones.map(((x, y, size)) => {
    Mark.stone(Stone { center: point(F64(x), F64(y)), radius: max(F64(size) / 2.0, 6.0) })
  })

  marks.push(:stroke(:bank, bank.map(((x, y)) => layout.Place(point(F64(x), F64(y))))))
  var pond = Pond(terrain_with([]), dropped(30.0))
  _ = run(edit pond, 1)
  pond.reshape(terrain_with(marks))
  _ = run(edit pond, 15)
  expect run(edit pond, 3).is_empty() and not pond.balloon.is_flying
}

type Swing = Int where -4 <= it <= 4
const stony = terrain_with([stone])

test "however it's batted, the balloon stays over the grid, lands under the top speed, and comes to rest" (
  bats: [(Swing, Swing, u8); 8],
) {
  var balloon = Balloon { place: point(20, 28) }
  for (x, y, steps) in bats {
    balloon.bat(point(F64(x), F64(y)))
    for _ in 0..steps { fly(edit balloon) }
  }

  for _ in 0..15 * steps_per_second { fly(edit balloon) }
  expect not balloon.is_flying
}

fn fly(edit balloon: Balloon) {
  balloon.glide(stony, point(0, 0))
  speed = balloon.fall(stony.footing_at(balloon.place).height()) else 0.0
  expect speed < 100.0 and 0.0 <= balloon.height < 50.0
  expect small.keep_inside(balloon.place, margin: 10.0) == balloon.place
}

test "its own waves come back from a bank, and push it away" {
  set_time_limit(120s)
  start = point(75, 75)
  layout = Layout {
    grid: Grid { columns: 150, rows: 150 },
    marks: [:stroke(:bank, [point(105, 0), point(105, 149)])],
  }

  var pond = Pond(Terrain(layout), dropped(2.0, place: start))
  expect run(edit pond, 2).size == 1
  expect pond.balloon.place.x < start.x - 1.0
}

test "a long throw slows down when it lands" {
  var balloon = Balloon { ..dropped(0.1), climb: -50, drift: point(0, 200) }
  expect balloon.fall(0.0) is not none and balloon.drift == point(0, 42)
}

test "a balloon that comes down on the lawn rolls back to the water" {
  terrain = Terrain(Layout { grid: Grid { columns: 200, rows: 140 } })
  var balloon = dropped(10.0, place: point(each(15.0, 184.0), each(15.0, 124.0)))
  expect terrain.footing_at(balloon.place) is not :water
  for _ in 0..10 * steps_per_second {
    balloon.glide(terrain, point(0, 0))
    _ = balloon.fall(terrain.footing_at(balloon.place).height())
  }

  expect terrain.footing_at(balloon.place) is :water
}

test "a landing in reeds splashes as it would in open water, and its rings are soaked up" {
  var open = Pond(terrain_with([]), dropped(30.0)), reedy = copy open
  reedy.reshape(terrain_with([:stroke(:reeds, [point(36, 0), point(36, 55)])]))
  splashes = run(edit open, 6)
  expect splashes.size >= 4 and run(edit reedy, 6) == splashes
  _ = (run(edit open, 4), run(edit reedy, 4))
  expect reedy.water.is_still() and not open.water.is_still()
}

test "reeds make no ripple, and water that no ripple has crossed them to behaves as without them" {
  var reedy = Pond(terrain_with([:stroke(:reeds, [point(60, 28)])]), Balloon { place: middle })
  expect run(edit reedy, 1).is_empty() and reedy.is_still()

  var open = Pond(terrain_with([]), Balloon { place: middle })
  open.water.splash(small.cell_at(point(20, 28)), 500)
  reedy.water.splash(small.cell_at(point(20, 28)), 500)
  for _ in 0..25 { _ = (open.step(), reedy.step()) }
  expect has_ripples(open, 25, 45) and reedy.water.heights == open.water.heights
}

const bobber = Mark.bobber(point(26, 28))

test "bobbing makes waves and no splash, and the water is a mirror within a minute of its end" {
  set_time_limit(120s)
  var pond = Pond(terrain_with([bobber]), Balloon { place: middle })
  expect run(edit pond, 1).is_empty() and pond.is_still()
  pond.start_bobbers()
  for _ in 0..25 * steps_per_second { expect pond.step() is none and not pond.water.is_still() }
  expect pond.rhythm.is_running() and pond.balloon.place != middle
  expect run(edit pond, 5).is_empty() and not pond.rhythm.is_running()
  _ = run(edit pond, 55)
  expect pond.water.is_still()
}

test "twelve bobbers in a puddle are a mirror in time too" {
  set_time_limit(120s)
  ring: List<layout.Place> = [
    point(27, 19), point(45, 19), point(45, 37), point(27, 37), point(27, 19),
  ]
  crowd = List.filled_by(12, i => Mark.bobber(point(34.0 + F64(i % 4), 27.0 + F64(i / 4))))
  var pond = Pond(terrain_with([Mark.stroke(:bank, ring)] + crowd), Balloon { place: middle })
  pond.start_bobbers()
  _ = run(edit pond, 85)
  expect pond.terrain.bobbers.size == 12 and pond.water.is_still()
}

test "a run goes on while one of its bobbers is left, and new ground never starts one" {
  other = Mark.bobber(point(46, 28))
  var pond = Pond(terrain_with([bobber]), Balloon { place: middle })
  pond.start_bobbers()
  _ = run(edit pond, 1)
  before = pond.rhythm
  pond.reshape(terrain_with([bobber, other]))
  pond.reshape(terrain_with([other]))
  expect pond.rhythm == before
  pond.reshape(terrain_with(each(List<Mark>(), [bobber])))
  pond.reshape(terrain_with([other]))
  expect not pond.rhythm.is_running()
}

test "a bobber moves no water while an unfinished stone is over it" {
  var covered = terrain_with([:bobber(middle)])
  covered.add(stone)
  var pond = Pond(covered, Balloon { place: point(20, 28) })
  pond.start_bobbers()
  _ = run(edit pond, 1)
  expect pond.rhythm.is_running() and pond.water.is_still() and not pond.is_still()
}
