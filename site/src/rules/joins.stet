// A finished bank's ends are joined to the land that's near them, since the pond's slant can hide a
// narrow gap. A join is a spur of the bank's own path, so it's worked out once, and is then saved,
// undone and dug like the rest of that bank.
import ./grid { Point, distance_to_line, share_along }
import ./layout { Brush, Place }
import ./outline { shorelines }
import ./terrain { Terrain }

// A gap is filled if it has less water than this.
const open_gap = 6.0
const reach = Brush.bank.radius + open_gap

// A traced shoreline can cut this much off a curve of turf.
const tracing_error = 0.1

// A join laps this far over the land that it meets. Ripples can slip through a lap that's less than
// the least, between the middles of two cells.
const lap = 2.0
const least_lap = 0.25

// The path that's kept for a bank that was drawn on this ground.
pub fn joined(path: [Place], ground: Terrain) -> List<Place> {
  require not path.is_empty()

  shores = shorelines(ground)
  spurs(path[0], path, ground, shores) + path + spurs(path[path.size - 1], path, ground, shores)
}

// A path from one end of a bank out to each gap's far side, and back.
fn spurs(end: Place, path: [Place], ground: Terrain, shores: [List<Point>]) -> List<Place> {
  var found = List<Place>()
  for edge in edges_near(end, path, ground, shores) {
    if covers(path, edge) or covers(found, edge) or not is_across_water(edge, end, ground) {
      continue
    }

    tip = edge + (end - edge).normalize_or_zero() * (Brush.bank.radius - lap)
    found.extend([end, Place(tip), end])
  }

  found
}

// The nearest place on each stone, each stretch of turf and each stretch of the bank itself that's
// within reach.
fn edges_near(end: Point, path: [Place], ground: Terrain, shores: [List<Point>]) -> List<Point> {
  there_and_back: List<Point> = (path + path.reversed()).map(place => place)
  own = approaches(there_and_back, end, reach + Brush.bank.radius)
  own.filter_map(middle => rim_near(end, middle, Brush.bank.radius))
    + ground.stones.filter_map(stone => rim_near(end, stone.center, stone.radius))
    + shores.flat_map(shore => approaches(shore, end, reach + tracing_error))
}

fn rim_near(end: Point, center: Point, radius: F64) -> Point? {
  distance = (end - center).length()
  if radius < distance < radius + reach { center.mix(end, radius / distance) } else { none }
}

// Each place where a closed line stops coming nearer to `end`, and starts to go away.
fn approaches(line: [Point], end: Point, within: F64) -> List<Point> {
  var found = List<Point>(), was_nearing = false

  // The first piece is tried again at the last, when it's known how the line arrives there.
  for i in 0..=line.size {
    (from, to) = (line[i % line.size], line[(i + 1) % line.size])
    if from == to { continue }
    along = share_along(end, from, to)
    nearest = from.mix(to, along)
    if (was_nearing or along > 0.0) and along < 1.0 and (nearest - end).length() < within {
      found.push(nearest)
    }

    was_nearing = along == 1.0
  }

  found
}

fn covers(bank: [Place], place: Point) -> Bool {
  for i, to in bank {
    if distance_to_line(place, bank[max(i - 1, 0)], to) < Brush.bank.radius - least_lap {
      return true
    }
  }

  false
}

// An end that's on land is near that land's own edge too, with no gap between them.
fn is_across_water(edge: Point, end: Point, ground: Terrain) -> Bool {
  var has_water = false
  ground.grid.each_near(end, edge, 1.0, (cell, _) => {
    place = ground.grid.place_of(cell)
    if (place - end).length() < (edge - end).length() and ground.ground_at(place) is :water {
      has_water = true
    }
  })

  has_water
}
