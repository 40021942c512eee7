// The water's surface, which follows the shallow-water wave equation. It's worked out in whole
// numbers, so that "calm" means exactly zero and no rounding can seep through a wall.
import math { tau }
import ./grid { Grid, Point, point }
import ./wave_law { Column, Patch, damped, soaked }

pub const steps_per_second = 120

// Dry land has a depth of 0.
pub const full_depth = 64
pub type Depth = u8 where it <= full_depth

// How thick the reeds are in a cell, as the 256ths of a ripple that they take at each step.
pub type Reeds = u8

// A wave crosses sqrt(depth / inertia) cells in a step, which is half a cell at full depth. The
// method would be unstable above 0.7.
const inertia = 256

// Every ripple loses one part in this many at each step.
const fade = 640

// Once no ripple is as high as this, they can't be seen, and the water is made exactly flat.
const faintest_ripple = 120
pub const longest_settling = 60 * steps_per_second

// The push of the waves levels off toward this, and is half of it at this flow.
const hardest_push = 22.0
const half_push_flow = 2e9

const highest = 4_000_000
type Level = i32 where -highest <= it <= highest

pub type Strength = Int where 0 <= it <= 1000

// A splash makes one cell bob for a second, and the rings spread from there by themselves. A wider
// dent could reach over a thin wall.
pub data Splash { cell: Size, strength: Strength, age: Size = 0 }

// The push at each step of a splash. It's the acceleration of a motion that starts and ends at
// rest, so a splash adds no water to the pond.
const bobbing: List<Int> =
  List.filled_by(steps_per_second + 1, age => { dip(age + 1) - 2 * dip(age) + dip(age - 1) })

fn dip(age: Int) -> Int {
  seconds = (F64(age) / F64(steps_per_second)).clamp(0.0, 1.0)
  swell = (seconds * 9.0).tanh().powi(2) * (1.0 - seconds).pow(1.3)
  (-18_000.0 * swell * (tau * seconds * (3.4 + 0.6 * seconds)).sin()).to_int_clamped()
}

pub type Water {
  pub readonly grid: Grid,
  pub readonly depths: List<Depth>,
  pub readonly reeds: List<Reeds>,
  pub readonly heights: List<Level>,
  rises: List<Level>,
  pub readonly splashes: List<Splash> = [],
  pub readonly steps_left: Int = 0,
}
  claim @depths.size == @grid.size()
    and @reeds.size == @depths.size
    and @heights.size == @depths.size
    and @rises.size == @depths.size
  claim every splash in @splashes { splash.cell < @depths.size }
  // The water is a mirror at most a minute after its last bob or splash.
  claim 0 <= @steps_left <= 60 * 120
  claim if @steps_left == 0 {
    every cell in 0..@depths.size { @heights[cell] == 0 }
  }

pub fn Water.new(grid: Grid, take depths: List<Depth>) -> Water {
  require depths.size == grid.size()

  claim result.grid == grid and result.depths == depths and result.is_still()
  claim every pool: Set<Int> { result.is_calm(pool) }

  flat = List.filled(depths.size, Level(0))
  Water { grid, depths, reeds: List.filled(flat.size, Reeds(0)), heights: flat, rises: flat }
}

pub fn Water.is_still(self) -> Bool { @steps_left == 0 }

// A pool is any set of cells. It's walled if every cell that borders it is dry.
pub spec fn Water.is_walled(self, pool: Set<Int>) -> Bool {
  every cell in 0..@depths.size {
    pool.has(cell) or @depths[cell] == 0 or not borders(pool, cell, @grid.columns)
  }
}

spec fn borders(pool: Set<Int>, cell: Int, columns: Int) -> Bool {
  pool.has(cell - 1) or pool.has(cell + 1) or pool.has(cell - columns) or pool.has(cell + columns)
}

// A calm pool is flat, isn't moving, and has no splash going on in it.
pub spec fn Water.is_calm(self, pool: Set<Int>) -> Bool {
  is_zero(@heights, pool) and is_zero(@rises, pool) and is_clear_of(@splashes, pool)
}

spec fn is_zero(levels: [Level], pool: Set<Int>) -> Bool {
  every cell in 0..levels.size {
    if pool.has(cell) { levels[cell] == 0 }
  }
}

spec fn is_clear_of(splashes: [Splash], pool: Set<Int>) -> Bool {
  every splash in splashes { not pool.has(splash.cell) }
}

spec fn patch_at(cell: Int, columns: Int, depths: [Depth], heights: [Level]) -> Patch {
  require 1 <= columns <= cell < depths.size - columns, heights.size == depths.size

  Patch {
    here: Column { depth: depths[cell], height: heights[cell] },
    left: Column { depth: depths[cell - 1], height: heights[cell - 1] },
    right: Column { depth: depths[cell + 1], height: heights[cell + 1] },
    up: Column { depth: depths[cell - columns], height: heights[cell - columns] },
    down: Column { depth: depths[cell + columns], height: heights[cell + columns] },
  }
}

// A cell's rise once each splash in it has pushed, in proportion to its strength.
spec fn pushed(rise: Int, cell: Int, splashes: [Splash]) -> Int {
  splash = splashes.last() else return rise
  before = pushed(rise, cell, splashes[..splashes.size - 1])
  if splash.cell != cell or splash.age >= bobbing.size { return before }
  max(min(before + splash.strength * bobbing[splash.age], highest), -highest)
}

spec fn aged(splashes: [Splash]) -> [Splash] {
  splashes
    .map(splash => Splash { ..splash, age: min(splash.age + 1, 121) })
    .filter(splash => splash.age < 121)
}

// A cell's next rise and height, by the wave equation, less what its reeds take.
spec fn Water.foretold(self, cell: Int) -> (Int, Int) {
  require @grid.columns <= cell < @depths.size - @grid.columns

  patch = patch_at(cell, @grid.columns, @depths, @heights)
  rise = pushed(@rises[cell], cell, @splashes)
  (soaked(patch.next_rise(rise), @reeds[cell]), soaked(patch.next_height(rise), @reeds[cell]))
}

pub fn Water.splash(edit self, cell: Size, strength: Strength) {
  require cell < @depths.size

  claim @splashes == old @splashes + [Splash { cell, strength }] and not @is_still()

  // Every splash gets its full minute.
  claim @steps_left == 60 * 120

  @splashes.push(Splash { cell, strength })
  @steps_left = longest_settling
}

// The bobbers' push for one step. One that's under a stone that is still being set moves nothing.
pub fn Water.stir(edit self, bobbers: [Size], push: Int) {
  require bobbers.all(cell => cell < @depths.size)

  claim identical(self, Water { ..old self, rises: @rises, steps_left: @steps_left })

  // Each bobber pushes its own cell, and they all push alike.
  claim are_stirred(@rises, old @rises, @depths, bobbers, push)

  // Every bob gets its full minute.
  claim @steps_left
    == if bobbers.any(cell => @depths[cell] > 0) { 60 * 120 } else { old @steps_left }

  claim every pool: Set<Int> {
    if old @is_calm(pool) and not bobbers.any(cell => pool.has(cell)) { @is_calm(pool) }
  }

  for cell in bobbers {
    if @depths[cell] > 0 {
      @rises[cell] = level(@rises[cell] + push)
      @steps_left = longest_settling
    }
  }
}

spec fn are_stirred(
  rises: [Level],
  before: [Level],
  depths: [Depth],
  bobbers: [Size],
  push: Int,
) -> Bool {
  rises.size == before.size == depths.size and every cell, rise in rises {
    pushes = if depths[cell] > 0 { bobbers.count(bobber => bobber == cell) } else { 0 }
    pushes > 1
      or rise == max(min(before[cell] + (if pushes == 1 { push } else { 0 }), highest), -highest)
  }
}

pub fn Water.step(edit self) {
  // No ripple enters a fully walled pool.
  claim every pool: Set<Int> {
    if old @is_walled(pool) and old @is_calm(pool) { @is_calm(pool) }
  }

  // Wave speed at every spot follows the depth there. The first and last rows are the pond's rim.
  claim if not @is_still() {
    every cell in @grid.columns..@depths.size - @grid.columns {
      (Int(@rises[cell]), Int(@heights[cell])) == (old self).foretold(cell)
    }
  }

  // Until the countdown ends, only ripples that are too faint to see are flattened.
  claim if @is_still() and old @steps_left > 1 { @splashes.is_empty() }
  claim if @is_still() and old @steps_left > 1 {
    every cell in @grid.columns..@depths.size - @grid.columns {
      (old self).foretold(cell).1.abs() < 120
    }
  }

  // Nor is water that a bobber has just stirred.
  claim if old @steps_left == 60 * 120 { not @is_still() }

  // Each splash pushes once through, for a second.
  claim old @is_still() or @splashes == aged(old @splashes)

  claim @is_still() or @steps_left == old @steps_left - 1
  claim @steps_left <= max(old @steps_left - 1, 0)
  claim @grid == old @grid and @depths == old @depths and @reeds == old @reeds

  if @is_still() { return }
  bob(edit @splashes, edit @rises)
  accelerate(@grid.columns, @depths, @heights, edit @rises)
  tallest = move(@reeds, edit @heights, edit @rises)
  is_pushed = @steps_left == longest_settling or not @splashes.is_empty()
  if @steps_left == 1 or (tallest < faintest_ripple and not is_pushed) {
    @heights.fill(0)
    @rises.fill(0)
    @steps_left = 0
  } else {
    @steps_left -= 1
  }
}

// Gives the water new depths. Whatever was going on in a cell that's now dry is lost.
pub fn Water.reshape(edit self, take depths: List<Depth>) {
  require depths.size == @depths.size

  claim @depths == old depths and @grid == old @grid and @steps_left == old @steps_left

  // Ripples and splashes go on wherever there's still water, and nowhere else.
  claim every cell, depth in @depths {
    @heights[cell] == (if depth > 0 { old @heights[cell] } else { 0 })
      and @rises[cell] == (if depth > 0 { old @rises[cell] } else { 0 })
  }

  claim @splashes == (old @splashes).filter(splash => @depths[splash.cell] > 0)

  // Building makes no ripples.
  claim every pool: Set<Int> {
    if old @is_calm(pool) { @is_calm(pool) }
  }

  for cell, depth in depths {
    if depth == 0 {
      @heights[cell] = 0
      @rises[cell] = 0
    }
  }

  @splashes.retain(splash => depths[splash.cell] > 0)
  @depths = depths
}

// Gives the water new reeds, which do nothing until its next step.
pub fn Water.plant(edit self, take reeds: List<Reeds>) {
  require reeds.size == @depths.size

  claim identical(self, Water { ..old self, reeds: old reeds })

  @reeds = reeds
}

// How hard the waves push something that floats in a cell. Water rises on the front of a wave, so
// its rise times its slope points the way that the wave is going.
pub fn Water.push_at(self, cell: Size) -> Point {
  columns = @grid.columns
  if not (columns <= cell < @depths.size - columns) { return point(0, 0) }
  across = pull(@depths, @heights, cell, cell - 1) - pull(@depths, @heights, cell, cell + 1)
  down =
    pull(@depths, @heights, cell, cell - columns) - pull(@depths, @heights, cell, cell + columns)
  flow = point(F64(across), F64(down)) * F64(@rises[cell])
  flow * (hardest_push / (flow.length() + half_push_flow))
}

fn bob(edit splashes: List<Splash>, edit rises: [Level]) {
  claim every cell, rise in rises { rise == pushed(old rises[cell], cell, old splashes) }
  claim splashes == aged(old splashes)
  claim every pool: Set<Int> {
    if is_zero(old rises, pool) and is_clear_of(old splashes, pool) {
      is_zero(rises, pool) and is_clear_of(splashes, pool)
    }
  }

  for i, edit splash in splashes {
    invariant every later in i..splashes.size { splashes[later] == old splashes[later] }
    invariant every cell, rise in rises {
      rise == pushed(old rises[cell], cell, (old splashes)[..i])
    }

    rises[splash.cell] = level(rises[splash.cell] + splash.strength * bobbing[splash.age])
    splash.age += 1
  }

  splashes.retain(splash => splash.age < bobbing.size)
}

// Each cell is pulled toward the height of its four neighbors. It's also pulled very gently toward
// the level of the still pond, or a puddle that a splash had swamped would be slow to drain.
fn accelerate(columns: Size, depths: [Depth], heights: [Level], edit rises: [Level]) {
  require columns >= 1, heights.size == depths.size, rises.size == depths.size

  claim every cell in columns..depths.size - columns {
    rises[cell] == patch_at(cell, columns, depths, heights).next_rise(old rises[cell])
  }

  for cell in columns..depths.size - columns {
    total = pull(depths, heights, cell, cell - 1)
      + pull(depths, heights, cell, cell + 1)
      + pull(depths, heights, cell, cell - columns)
      + pull(depths, heights, cell, cell + columns)
      - heights[cell] / 16
    rises[cell] = faded(rises[cell] + total / inertia)
  }
}

// Water passes between two cells through the depth that they share. That one rule slows waves over
// shallows, and stops them at dry land.
inline fn pull(depths: [Depth], heights: [Level], cell: Int, neighbor: Int) -> Int {
  Int(min(depths[cell], depths[neighbor])) * (heights[neighbor] - heights[cell])
}

// Returns the height of the tallest ripple.
fn move(reeds: [Reeds], edit heights: [Level], edit rises: [Level]) -> Int {
  require rises.size == heights.size, reeds.size == heights.size

  claim every cell, height in heights {
    height == soaked(damped(old heights[cell] + old rises[cell]), reeds[cell])
      and height.abs() <= result
  }

  claim every cell, rise in rises { rise == soaked(old rises[cell], reeds[cell]) }

  var tallest = 0
  for cell in 0..heights.size {
    heights[cell] = faded(heights[cell] + rises[cell])

    // Taking the same share of the height and the rise leaves a wave's speed as it was.
    if reeds[cell] > 0 {
      heights[cell] = thinned(heights[cell], reeds[cell])
      rises[cell] = thinned(rises[cell], reeds[cell])
    }

    tallest = max(tallest, heights[cell].abs())
  }

  tallest
}

fn thinned(amount: Level, reeds: Reeds) -> Level { Level(Int(amount) * (256 - Int(reeds)) / 256) }

fn faded(amount: Int) -> Level { level(amount * (fade - 1) / fade) }

fn level(amount: Int) -> Level { Level(amount.clamp(-highest, highest)) }
