import math { tau }
import ./grid { Grid, Point, point }
import ./grids { usual_grid }
import ./layout { Layout, Mark, Stone }

const area = Grid { columns: 100, rows: 100 }

// In hundredths of a cell. Turf that overlaps by a hair can still leak.
type Gap = Int where -50 <= it <= 1200
type Degrees = Int where 0 <= it < 360
type Tenths = Int where 0 <= it < 10
type Pieces = Int where 4 <= it <= 60

fn cells(gap: Gap) -> F64 { F64(gap) / 100.0 }

fn heading(degrees: F64) -> Point {
  point((tau * degrees / 360.0).cos(), (tau * degrees / 360.0).sin())
}

fn near_middle(shift: (Tenths, Tenths)) -> Point { point(F64(shift.0), F64(shift.1)) / 10.0 + 50.0 }

// The ground once a bank has been finished among these marks.
fn with_bank(marks: [Mark], path: [Place]) -> Terrain {
  var ground = Terrain(Layout { grid: area, marks })
  ground.add(:stroke(:bank, joined(path, ground)))
  ground
}

// Whether two places are in one stretch of water, or on one piece of land. This goes from each cell
// to its four neighbors, as a ripple does.
fn are_linked(ground: Terrain, from: Point, to: Point) -> Bool {
  is_wet = ground.depths().map(depth => depth > 0)
  var is_reached = List.filled(area.size(), false), waiting: List<Int> = [area.cell_at(from)]
  while waiting.pop() is some(cell) {
    for next in [cell - 1, cell + 1, cell - area.columns, cell + area.columns] {
      if is_wet.get(next) == is_wet[cell] and not is_reached[next] {
        is_reached[next] = true
        waiting.push(next)
      }
    }
  }

  is_reached[area.cell_at(to)]
}

test "a loop is walled just when its ends have less than 6 cells of water between them" (
  gap: Gap,
  turn: Degrees,
  shift: (Tenths, Tenths),
  pieces: Pieces,
) {
  set_time_limit(120s)
  middle = near_middle(shift)
  opening = 720.0 / tau * ((8.0 + cells(gap)) / 40.0).asin()
  path = List.filled_by(pieces + 1, i => {
    Place(middle + heading(F64(turn) + (360.0 - opening) * F64(i) / F64(pieces)) * 20.0)
  })

  // At exactly 6, the rounding of these sines decides.
  expect gap == 600 or are_linked(with_bank([], path), middle, point(22, 50)) == (gap > 600)
}

type NarrowGap = Gap where it < 600

test "a loop whose ends are near is walled, however they hook or cross" (
  gap: NarrowGap,
  turn: Degrees,
  hooks: [(Degrees, Tenths); 4],
) {
  set_time_limit(120s)
  half = heading(F64(turn)) * (4.0 + cells(gap) / 2.0)
  (first, last) = (point(32, 50) - half, point(32, 50) + half)
  bends = hooks.map(((angle, length)) => heading(F64(angle)) * F64(length))
  lead: List<Place> = [first, first + bends[0], first + bends[1]]
  tail: List<Place> = [last + bends[2], last + bends[3], last]
  path = lead + places([(40, 35), (72, 35), (72, 65), (40, 65)]) + tail
  ground = with_bank([], path)
  expect are_linked(ground, point(62, 50), point(64, 50))
  expect not are_linked(ground, point(62, 50), point(55, 27))
  expect not are_linked(ground, point(62, 50), point(55, 73))
}

type Land = stone | dab | bank

// Its nearest edge is at `edge`, and the rest of it lies further that way.
fn Land.mark(self, edge: Point, way: Point) -> Mark {
  aside = point(-way.y, way.x)
  match self {
    :stone => :stone(Stone { center: edge + way * 6.0, radius: 6 })
    :dab => :stroke(:bank, [edge + way * 4.0])
    :bank => :stroke(:bank, [edge + way * 4.0 - aside * 3.0, edge + way * 4.0 + aside * 3.0])
  }
}

test "an end joins all the land that's less than 6 cells away, and none that's further" (
  lands: [(Land, Gap); 3],
  turn: Degrees,
  shift: (Tenths, Tenths),
  is_first: Bool,
) {
  set_time_limit(120s)
  end = near_middle(shift)
  ways = [90.0, 180.0, 270.0].map(angle => heading(F64(turn) + angle))
  edges = List.filled_by(3, i => end + ways[i] * (4.0 + cells(lands[i].1)))
  marks = List.filled_by(3, i => lands[i].0.mark(edges[i], ways[i]))
  path: List<Place> = [end, end + heading(F64(turn)) * 16.0]
  ground = with_bank(marks, if is_first { path } else { path.reversed() })
  for i, (_, gap) in lands {
    // Other turf is measured to a tenth of a cell.
    expect 600 <= gap <= 610 or are_linked(ground, end, edges[i] + ways[i] * 4.0) == (gap < 600)
  }
}

test "a bank across the pond is a wall just when both ends are near the shore" (
  turn: Degrees,
  gaps: [Gap; 2],
) {
  set_time_limit(120s)
  empty = Terrain(Layout { grid: area })
  middle = point(50, 50)
  var path = List<Place>(), furthest = 0.0
  for i, gap in gaps {
    way = heading(F64(turn + 180 * i))
    var edge = middle
    while empty.shore_at(edge) > 0.0 { edge += way * 0.25 }

    path.push(edge - way * (4.0 + cells(gap)))
    furthest = max(furthest, distance_to_turf(empty, path[i]))
  }

  // The shore itself is up to a cell nearer than its first dry cell.
  aside = heading(F64(turn + 90)) * 20.0
  is_open = are_linked(with_bank([], path), middle - aside, middle + aside)
  expect 10.0 <= furthest <= 11.1 or is_open == (furthest > 10.0)
}

fn distance_to_turf(ground: Terrain, place: Point) -> F64 {
  var nearest = 1000.0
  for cell, shore in ground.shore {
    if shore <= 0.0 {
      nearest = min(nearest, (area.place_of(cell) - place).length())
    }
  }

  nearest
}

fn places(path: [(F64, F64)]) -> List<Place> { path.map(((x, y)) => Place(point(x, y))) }

test "an end joins the side of its own bank, unless the gap is a full 6 cells" {
  (x, is_open) = each((43.9, false), (44.0, true))
  path = places([(30, 72), (30, 30), (66, 30), (66, 56), (x, 56)])
  expect are_linked(with_bank([], path), point(50, 42), point(52, 68)) == is_open
}

test "an end in the corner of another bank joins both of its sides" {
  corner = Mark.stroke(:bank, places([(35, 70), (35, 35), (70, 35)]))
  ground = with_bank([corner], places([(48, 48), (62, 62)]))
  expect ground.shore_at(point(41, 48)) < 0.0 and ground.shore_at(point(48, 41)) < 0.0
}

test "a dab on the end of an older bank closes its gap, however thin" {
  last = each(50.3, 53.0, 55.5)
  older = places([(30, 45.7), (30, 30), (66, 30), (66, 70), (30, 70), (30, last + 4.0)])
  marks: List<Mark> = [:stroke(:bank, older)]
  expect are_linked(Terrain(Layout { grid: area, marks }), point(50, 50), point(22, 50))
  expect not are_linked(with_bank(marks, older[..1]), point(50, 50), point(22, 50))
}

test "nothing is added beside a bank's middle, or where it ends on land or just past it" {
  path = places([(30, 50), (50, 50), (70, 50)])
  mark = each(
    Mark.stone(Stone { center: point(50, 62), radius: 6 }),
    Mark.stone(Stone { center: point(71, 50), radius: 9 }),
    Mark.stroke(:bank, places([(69, 40), (70, 60)])),
    Mark.stroke(:bank, places([(60, 40), (60, 60)])),
  )
  expect joined(path, Terrain(Layout { grid: area, marks: [mark] })) == path
}

test "a shaky hand doesn't join a bank to itself" (shakes: [(Tenths, Tenths); 16]) {
  set_time_limit(120s)
  path = List.filled_by(16, i => {
    Place(point(35.0 + 1.5 * F64(i), 50) + point(F64(shakes[i].0), F64(shakes[i].1)) / 4.0)
  })

  expect joined(path, Terrain(Layout { grid: area })) == path
}

test "a bank doesn't join reeds" {
  path = places([(40.0, 50.0), (46.0, 50.0)])
  reeds = Mark.stroke(:reeds, [point(68, 50)])
  expect joined(path, Terrain(Layout { grid: area, marks: [reeds] })) == path
}

test "a bank that ends against another makes a plain T, and spares a bobber on the far side" {
  marks: List<Mark> = [:stroke(:bank, places([(60, 70), (60, 150)])), :bobber(point(55, 110))]
  column = each(62.0, 64.2, 64.8, 66.0, 70.0, 73.0, 75.0)
  path = places([(110, 110), (column, 110)])
  var ground = Terrain(Layout { grid: usual_grid, marks })
  ground.add_finished([:stroke(:bank, joined(each(path, path.reversed()), ground))])
  for row in 100..=120 { expect ground.shore_at(point(55, F64(row))) > 0.0 }
  water = List.filled_by(54, i => ground.shore_at(point(F64(56 + i), 110))).count(it => it > 0.0)
  expect ground.bobbers.size == 1 and water == if column == 75.0 { 6 } else { 0 }
}

// In tenths of a cell.
type Thickness = Int where 10 <= it <= 80
type Setback = Int where 40 <= it <= 180

type Wall = bank | own_stem | dug(Thickness)

test "a join adds no turf beyond the land that it meets, whatever lies there or beside it" (
  wall: Wall,
  setback: Setback,
  turn: Degrees,
  shift: (Tenths, Tenths),
  beyond: (Land, Gap)?,
  beside: Gap?,
) {
  set_time_limit(5m)

  // The wall's far side runs through the origin, and the bank comes to it from `out`.
  (out, along) = (heading(F64(turn)), heading(F64(turn + 90)))
  origin = near_middle(shift) - out * 8.0
  thickness = if wall is :dug(tenths) { F64(tenths) / 10.0 } else { 8.0 }
  end = origin + out * (F64(setback) / 10.0)
  stem: List<Place> = [origin + out * 4.0 - along * 22.0, origin + out * 4.0 + along * 22.0]
  var marks = List<Mark>(), path: List<Place> = [origin + out * 34.0, end]
  if wall == :own_stem { path = stem + path } else { marks.push(:stroke(:bank, stem)) }
  if wall is :dug(_) {
    marks.push(:stroke(:dig, stem.map(it => it + out * (thickness + 5.0))))
  }

  if beyond is some((land, gap)) { marks.push(land.mark(origin - out * cells(gap), -out)) }
  if beside is some(gap) {
    center = origin + out * (thickness + 2.0) + along * (8.0 + cells(gap))
    marks.push(:stone(Stone { center, radius: 6 }))
  }

  drawn = Terrain(Layout { grid: area, marks: marks + [:stroke(:bank, path)] })
  ground = with_bank(marks, path)
  after = ground.depths()
  for cell, depth in drawn.depths() {
    if (area.place_of(cell) - origin).dot(out) < 0.0 { expect after[cell] == depth }
  }

  // The gap on the near side is still filled.
  if F64(setback) / 10.0 - 4.0 - thickness < 6.0 {
    expect ground.shore_at(origin + out * (thickness + 0.8)) <= 0.0
  }
}

test "a dab on a bank that's been dug thin adds nothing past either side" (tenths: Thickness) {
  set_time_limit(120s)
  dug = 55.0 + F64(tenths) / 10.0
  marks: List<Mark> = [
    :stroke(:bank, places([(50, 25), (50, 75)])),
    :stroke(:dig, places([(dug, 25), (dug, 75)])),
  ]
  dab = places([(each(46.2, dug - 9.2), 50)])
  expect joined(dab, Terrain(Layout { grid: area, marks })) == dab
}
