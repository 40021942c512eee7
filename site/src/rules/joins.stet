// A finished bank's ends are joined to the land that's near them, since the pond's slant can hide a
// narrow gap. A join is a spur of the bank's own path, so it's worked out once, and is then saved,
// undone and dug like the rest of that bank.
import ./grid { Point, distance_to_line, share_along }
import ./layout { Brush, Place, any_piece }
import ./outline { shorelines }
import ./terrain { Terrain }

// A gap is filled if it has less water than this.
const open_gap = 6.0

// How far from the middle of an end it can join an edge, or the middle of its own bank.
const reach = Brush.bank.radius + open_gap
const own_reach = reach + Brush.bank.radius

// A traced shoreline can cut this much off a curve of turf.
const tracing_error = 0.1

// A join laps as far over the land that it meets as it can without poking through. Ripples can slip
// through a lap that's less than the least, between the middles of two cells.
const least_lap = 0.25
const laps = [2.0, 1.0, least_lap]

// A bank that has run into other land has to stand this far out of it to face what's beyond. Land
// is made of whole cells, so an end that stands out by less than half of one may not show at all.
const least_overhang = 0.5

// A dab on land can only be meant to close a gap, so it may fall this far short of that land's
// edge. A cell is only a few pixels, which is as well as a hand can aim.
const dab_shortfall = 1.0

// The slope at an edge is felt this share of the way to the end, and as far the other way. That's a
// tenth of a cell at most, so it stays well within turf that's been dug as thin as a cell.
const slope_share = 0.01

// A line is looked along in this many steps. None is longer than 6.6 cells, so a step is about as
// fine as the traced shoreline.
const line_steps = 64

// The path that's kept for a bank that was drawn on this ground.
pub fn joined(path: [Place], ground: Terrain) -> List<Place> {
  require not path.is_empty()

  shores = shorelines(ground)
  spurs(path, ground, shores) + path + spurs(path.reversed(), ground, shores)
}

// A path from a bank's first end out to each gap's far side, and back.
fn spurs(path: [Place], ground: Terrain, shores: [List<Point>]) -> List<Place> {
  end = path[0]
  var found = List<Place>()
  for edge in edges_near(end, path, ground, shores) {
    if covers(path, edge) or covers(found, edge) or not is_across_water(edge, path, ground) {
      continue
    }

    tips = laps.map(lap => edge + (end - edge).normalize_or_zero() * (Brush.bank.radius - lap))
    tip = tips.first_where(tip => not pokes_through(end, tip, ground)) else continue
    found.extend([end, Place(tip), end])
  }

  found
}

// The nearest place on each stone, each stretch of turf and each stretch of the bank itself that's
// within reach, and faces the end.
fn edges_near(end: Point, path: [Place], ground: Terrain, shores: [List<Point>]) -> List<Point> {
  there_and_back: List<Point> = (path + path.reversed()).map(place => place)
  own = approaches(there_and_back, end, own_reach)
  own.filter_map(middle => rim_near(end, middle, Brush.bank.radius))
    + ground.stones.filter_map(stone => rim_near(end, stone.center, stone.radius))
    + shores
      .flat_map(shore => approaches(shore, end, reach + tracing_error))
      .filter(edge => faces(edge, end, ground))
}

// The water at this edge of the turf is on the end's side of it.
fn faces(edge: Point, end: Point, ground: Terrain) -> Bool {
  (toward, away) = (edge.mix(end, slope_share), edge.mix(end, -slope_share))
  ground.fine_shore_at(toward) > ground.fine_shore_at(away)
}

fn rim_near(end: Point, center: Point, radius: F64) -> Point? {
  distance = (end - center).length()
  if radius < distance < radius + reach { center.mix(end, radius / distance) } else { none }
}

// Each place where a closed line stops coming nearer to `end`, and starts to go away.
fn approaches(line: [Point], end: Point, within: F64) -> List<Point> {
  var found = List<Point>(), was_nearing = false

  // The first piece is tried again at the last, when it's known how the line arrives there.
  for i in 0..=line.size {
    (from, to) = (line[i % line.size], line[(i + 1) % line.size])
    if from == to { continue }
    along = share_along(end, from, to)
    nearest = from.mix(to, along)
    if (was_nearing or along > 0.0) and along < 1.0 and (nearest - end).length() < within {
      found.push(nearest)
    }

    was_nearing = along == 1.0
  }

  found
}

fn covers(bank: [Place], place: Point) -> Bool {
  any_piece(bank, (from, to) => distance_to_line(place, from, to) < Brush.bank.radius - least_lap)
}

// Whether there's only water in the gap between a bank's first end and an edge.
fn is_across_water(edge: Point, path: [Place], ground: Terrain) -> Bool {
  end = path[0]
  start = end.mix(edge, min(gap_start(path, ground) / (edge - end).length(), 1.0))
  rest = far_part(path)
  places_between(start, edge).all(place => is_off_land(place, ground) and not covers(rest, place))
}

// How far from the middle of a bank's end the water has to begin.
fn gap_start(path: [Place], ground: Terrain) -> F64 {
  is_dab_on_land = path.all(place => ground.footing_at(place) is not :water)
  Brush.bank.radius + if is_dab_on_land { dab_shortfall } else { -least_overhang }
}

// Once a bank has gone out of its first end's reach, the rest of it is like any other land.
fn far_part(path: [Place]) -> [Place] {
  leaves = path.find_where(place => (place - path[0]).length() > own_reach)
  path[(leaves else path.size)..]
}

// A gap ends right on an edge, so that has to count.
fn is_off_land(place: Point, ground: Terrain) -> Bool {
  ground.fine_shore_at(place) > -tracing_error
    and ground.stones.all(stone => stone.distance_to(place) > -tracing_error)
}

// Whether a spur would reach water on the far side of turf, which digging can leave very thin.
fn pokes_through(end: Point, tip: Point, ground: Terrain) -> Bool {
  var pokes = false
  ground.grid.each_near(end, tip, Brush.bank.radius, (cell, _) => {
    place = ground.grid.place_of(cell)
    if ground.shore[cell] <= 0.0 or (place - end).length() <= Brush.bank.radius { return }
    is_turf = places_between(end.mix(tip, share_along(place, end, tip)), place)
      .map(it => ground.fine_shore_at(it) <= 0.0)
    if not is_turf[0] and is_turf.has(true) { pokes = true }
  })

  pokes
}

fn places_between(from: Point, to: Point) -> List<Point> {
  List.filled_by(line_steps + 1, i => from.mix(to, F64(i) / F64(line_steps)))
}
