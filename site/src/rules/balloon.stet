// The balloon's flight. Lengths are in cells, and speeds in cells a second.
import ./grid { Grid, Point, point }
import ./terrain { Terrain }
import ./water { steps_per_second }

pub const radius = 15.0

const tick = 1.0 / F64(steps_per_second)
const gravity = 90.0

// The share of its speed that it loses in a second, in the air and at rest on something.
const air_drag = 0.35
const resting_drag = 0.9

// A landing keeps this much of its speed, unless it's too soft to bounce at all.
const bounciness = 0.8
const softest_bounce = 24.0

// A landing also takes the speed off a long throw, so that it stays near where it was aimed.
const fastest_skip = 42.0

const bat_lift = 80.0
const bat_speed = 75.0

// Bats grow weaker toward this height, so that the balloon can't be knocked ever higher.
const ceiling = 45.0

// The picture has room for this much of its height at the far bank, and more toward the viewer.
const least_headroom = 10.0

// A resting balloon follows the ground down a step of this height, and falls off a higher one. It
// always falls to the water, so that it lands there with a speed.
const ledge = 1.5

// This is ample time to roll to the water. After it the balloon is taken to be lodged in a hollow,
// whose sides would otherwise pass it round for ever.
const longest_roll = 10 * steps_per_second

const resting_tilt = 0.8

pub data Balloon {
  // The spot that it's above, and the height of its underside over the still water.
  place: Point,
  height: F64 = 0.0,
  drift: Point = point(0, 0),
  climb: F64 = 0.0,
  is_flying: Bool = false,
  // How long it has rolled on land, since it was batted or the ground changed.
  steps_rolled: Int = 0,
  // How far it leans, in radians. That's only for show.
  tilt: F64 = resting_tilt,
  spin: F64 = 0.0,
}

// How high its middle is drawn. Past half of the headroom a flight is flattened, to stay in sight.
pub fn Balloon.center_height(self) -> F64 {
  claim if @is_gentle() and radius <= @place.y <= 640.0 { 17.0 <= result <= @place.y + 12.3 }

  room = least_headroom + max(@place.y - radius, 0.0)
  shown = if @height <= room / 2.0 { @height } else { room - room * room / (4.0 * @height) }
  shown + 1.15 * radius
}

// The balloon keeps its own radius away from the grid's edges, if the grid is large enough.
pub fn is_in_bounds(place: Point, area: Grid) -> Bool {
  radius <= place.x <= max(area.far_corner().x - radius, radius)
    and radius <= place.y <= max(area.far_corner().y - radius, radius)
}

// A gentle balloon has no more energy than the hardest bat from the tallest stone could give it.
// That's counted as the square of the speed at which it would reach the water, if there were no
// air.
pub fn Balloon.is_gentle(self) -> Bool {
  0.0 <= @height <= 55.0
    and (if @is_flying { -99.0 <= @climb <= 80.0 } else { @climb == 0.0 })
    and @climb * @climb + 2.0 * gravity * @height <= 9700.0
}

// Knocks it upward, and along `way`, where a length of 1 is a full swing.
pub fn Balloon.bat(edit self, way: Point) {
  claim if old @is_gentle() { @is_gentle() }

  @is_flying = true
  @steps_rolled = 0
  @climb = bat_lift * max(1.0 - @height / ceiling, 0.0).sqrt()
  @drift = way * bat_speed
  @spin = (way.x * 3.0).clamp(-3.0, 3.0) - @tilt
}

// Bats it just hard enough to come down on `target`.
pub fn Balloon.bat_toward(edit self, target: Point) {
  claim if old @is_gentle() { @is_gentle() }

  @bat(point(1, 0))
  var trial = copy self, reach = 0.0
  loop {
    trial.drift *= 1.0 - air_drag * tick
    reach += trial.drift.x * tick
    if trial.fall(0.0) is not none { break }
  }

  @bat((target - @place) / reach)
}

// Moves it up or down for one step, over ground of this height. If it lands, this returns the speed
// of the impact.
pub fn Balloon.fall(edit self, floor: F64) -> F64? {
  // It lands only by coming down on the ground, and never passes through it.
  claim if result is some(speed) { old @is_flying and speed > 0.0 and identical(@height, floor) }
  claim not (@height < floor)

  // No landing is missed, and its speed is within 2 of what it was a step before.
  claim if old @is_flying and -100.0 <= old @climb < 0.0 and not (@height > floor) {
    result is some(speed) and (speed + old @climb).abs() < 2.0
  }

  // For a gentle balloon, that's within 0.8.
  claim if old @is_gentle() and result is some(speed) { (speed + old @climb).abs() < 0.8 }

  // It can't get down to the water's level without landing.
  claim if old @is_gentle() and old @height > 0.0 and floor >= 0.0 and @height == 0.0 {
    result is not none
  }

  // At rest, it stays there for as long as the ground does.
  claim if not old @is_flying and old @height <= floor { not @is_flying }

  // One touch can't count twice, since the balloon then rests or is well on its way up. It goes up
  // slower than it came down.
  claim if result is some(speed) and speed < 1e9 and @is_flying { 10.0 < @climb < 0.9 * speed }

  // It never lands as fast as 100, even if a stone is suddenly put under it or taken away.
  claim if old @is_gentle() and 0.0 <= floor <= 18.01 { @is_gentle() and (result else 0.0) < 100.0 }

  if not @is_flying {
    is_over_drop = @height > floor and (floor == 0.0 or @height - floor > ledge)
    if is_over_drop { @is_flying = true } else { @height = floor }
    return none
  }

  @climb -= (gravity + air_drag * @climb) * tick
  @height += @climb * tick
  if @height > floor { return none }
  @height = floor
  speed = -@climb
  if not (speed > 0.0) { return none }
  @drift *= fastest_skip / max(@drift.length(), fastest_skip)
  @is_flying = speed > softest_bounce
  @climb = if @is_flying { speed * bounciness } else { 0.0 }
  speed
}

// Moves it across the pond for one step. `push` is what the waves under it would add to its speed
// in a second.
pub fn Balloon.glide(edit self, terrain: Terrain, push: Point) {
  claim identical((@height, @climb, @is_flying), old (@height, @climb, @is_flying))
  claim if is_in_bounds(old @place, terrain.grid) { is_in_bounds(@place, terrain.grid) }

  // It can't float onto land.
  claim if @height == 0.0 and terrain.has_water(terrain.grid.cell_at(old @place)) {
    terrain.has_water(terrain.grid.cell_at(@place))
  }

  if @is_flying {
    @drift *= 1.0 - air_drag * tick
  } else {
    slope = if terrain.footing_at(@place) is :land(_, downhill) { @roll(downhill) } else { push }
    @drift += (slope - @drift * resting_drag) * tick
  }

  next = @place + @drift * tick
  if @obstacle_at(terrain, next) is some(facing) { @rebound(facing) } else { @place = next }

  @sway()
}

// Counts a step on land, and returns what the slope would add to its speed in a second.
fn Balloon.roll(edit self, downhill: Point) -> Point {
  if @steps_rolled >= longest_roll { return point(0, 0) }
  @steps_rolled += 1
  downhill * 25.0
}

// The way that something faces, if it's in the balloon's path.
fn Balloon.obstacle_at(self, terrain: Terrain, next: Point) -> Point? {
  if not is_in_bounds(next, terrain.grid) {
    return (terrain.grid.keep_inside(next, margin: radius) - next).normalize_or_zero()
  }

  :land(height, downhill) = terrain.footing_at(next) else return none
  if height >= @height and terrain.footing_at(@place) is :water { downhill } else { none }
}

// It always comes away a little, or a glancing blow could leave it caught on a cell's corner.
fn Balloon.rebound(edit self, facing: Point) {
  @drift += facing * max(-1.6 * @drift.dot(facing), 0.1 * @drift.length())
  @drift *= 0.9
}

// The knot's weight swings it upright in the air, and at rest it lolls to one side.
fn Balloon.sway(edit self) {
  goal = if @is_flying { 0.0 } else { resting_tilt.copysign(@tilt) }
  @spin += (5.0 * (goal - @tilt) - 1.8 * @spin) * tick
  @tilt += @spin * tick
}

pub fn Balloon.is_still(self) -> Bool {
  not @is_flying
    and @drift.length() < 0.02
    and @spin.abs() + (@tilt.abs() - resting_tilt).abs() < 0.002
}
