// The balloon and the water together: landings and bobbers make waves, and waves push back.
import ./balloon { Balloon, is_in_bounds }
import ./grid { Point }
import ./rhythm { Rhythm }
import ./terrain { Terrain }
import ./water { Splash, Strength, Water }

pub type Pond {
  pub readonly terrain: Terrain,
  pub readonly water: Water,
  pub readonly balloon: Balloon,
  pub readonly rhythm: Rhythm,
}
  // The waves run over the ground as it is now, with every stone, bank, sandbar and reed in place.
  claim @water.grid == @terrain.grid and @terrain.has_depths(@water.depths)
  claim @water.reeds == @terrain.reeds
  claim @balloon.is_gentle() and is_in_bounds(@balloon.place, @terrain.grid)
  // No run outlasts its bobbers, to start those that Undo or another tab may bring.
  claim if @rhythm.is_running() { not @terrain.bobbers.is_empty() }

pub fn Pond.new(take terrain: Terrain, balloon: Balloon) -> Pond {
  require balloon.is_gentle(), is_in_bounds(balloon.place, terrain.grid)

  claim identical(result.terrain, old terrain) and identical(result.balloon, balloon)
  claim every pool: Set<Int> { result.water.is_calm(pool) }
  claim not result.rhythm.is_running()

  var water = Water(terrain.grid, terrain.depths())
  water.plant(terrain.reeds)
  Pond { water, terrain, balloon, rhythm: Rhythm() }
}

// Starts afresh on another grid, but for the bobbers, which keep their time.
pub fn Pond.refit(edit self, take terrain: Terrain, balloon: Balloon) {
  require balloon.is_gentle(), is_in_bounds(balloon.place, terrain.grid)

  claim identical(@terrain, old terrain) and identical(@balloon, balloon)
  claim every pool: Set<Int> { @water.is_calm(pool) }
  claim @terrain.bobbers.is_empty() or @rhythm == old @rhythm

  var fresh = Pond(terrain, balloon)
  if not fresh.terrain.bobbers.is_empty() { fresh.rhythm = @rhythm }
  self = fresh
}

// Changes the ground under the water, whose ripples go on.
pub fn Pond.reshape(edit self, take terrain: Terrain) {
  require terrain.grid == @water.grid

  claim identical(@terrain, old terrain)
  claim identical(@balloon, Balloon { ..old @balloon, steps_rolled: 0 })

  // Building makes no ripples, and doesn't put off the water's settling.
  claim every pool: Set<Int> {
    if old @water.is_calm(pool) { @water.is_calm(pool) }
  }

  claim @water.steps_left == old @water.steps_left

  // Nor does it start the bobbers or prolong their run, which goes on while any of them is left.
  claim if @terrain.bobbers.any(cell => (old @terrain.bobbers).has(cell)) {
    @rhythm == old @rhythm
  } else {
    not @rhythm.is_running()
  }

  if not terrain.bobbers.any(cell => @terrain.bobbers.has(cell)) { @rhythm = Rhythm() }
  @water.reshape(terrain.depths())
  @water.plant(terrain.reeds)
  @terrain = terrain
  @balloon.steps_rolled = 0
}

pub fn Pond.bat(edit self, way: Point) { @balloon.bat(way) }

pub fn Pond.bat_toward(edit self, target: Point) { @balloon.bat_toward(target) }

pub fn Pond.start_bobbers(edit self) {
  claim identical(self, Pond { ..old self, rhythm: @rhythm })
  claim @terrain.bobbers.is_empty() or @rhythm.steps_left >= 26 * 120

  if not @terrain.bobbers.is_empty() { @rhythm.start() }
}

pub fn Pond.tap_bobbers(edit self) {
  claim identical(self, Pond { ..old self, rhythm: @rhythm })
  claim if old @rhythm.is_running() {
    @rhythm.steps_left <= min(old @rhythm.steps_left, 120)
  } else {
    @terrain.bobbers.is_empty() or @rhythm.steps_left >= 26 * 120
  }

  if @rhythm.is_running() { @rhythm.stop() } else { @start_bobbers() }
}

pub fn Pond.skip_bobbing(edit self, steps: Size) { @rhythm.skip(steps) }

pub spec fn Pond.has_bobber_running_in(self, pool: Set<Int>) -> Bool {
  @rhythm.is_running() and @terrain.bobbers.any(cell => pool.has(cell))
}

// The most steps that the water can take to be a mirror, if there are no more splashes. That's a
// minute after the last bob.
pub spec fn Pond.steps_to_mirror(self) -> Int {
  if @rhythm.is_running() { @rhythm.steps_left + 60 * 120 } else { @water.steps_left }
}

spec fn Pond.cell_under_balloon(self) -> Size { @water.grid.cell_at(@balloon.place) }

spec fn Pond.is_touching_water(self) -> Bool {
  @balloon.height == 0.0 and @terrain.has_water(@cell_under_balloon())
}

pub spec fn Pond.is_afloat(self) -> Bool { @is_touching_water() and not @balloon.is_flying }

// Returns the splash that the balloon made in this step, if any.
pub fn Pond.step(edit self) -> Splash? {
  claim Water.splash.calls.size == if result is none { 0 } else { 1 }
  claim Water.step.calls.size == 1 and Pond.drop_balloon.calls.size == 1
  claim identical(@terrain, old @terrain) and @water.depths == old @water.depths

  // While they run, all of the bobbers push at each step, by the one rhythm.
  claim Water.stir.calls.size == if old @rhythm.is_running() { 1 } else { 0 }
  claim before Water.stir(_, cells, push) {
    cells == old @terrain.bobbers and push == old @rhythm.push()
  }

  // Someone who watches the balloon never sees it come down on the water without a splash.
  claim if old @balloon.climb < 0.0 and @is_touching_water() { result is not none }
  claim if old @balloon.height > 0.0 and @balloon.height == 0.0 { result is not none }

  // Nor do they see a splash at any other time or place, or of the wrong size.
  claim if result is some(splash) {
    old @balloon.is_flying
      and @is_touching_water()
      and splash.cell == @cell_under_balloon()
      and (F64(splash.strength) + 10.0 * old @balloon.climb).abs() < 10.0
      and @water.splashes.last() == splash
      and splash.age == 0
  }

  // Once it's afloat, no wave can beach it or make it splash again.
  claim if old @is_afloat() { @is_afloat() and result is none }

  // Each step without a splash brings the water nearer to being a mirror.
  claim if result is none { @steps_to_mirror() <= max(old @steps_to_mirror() - 1, 0) }
  claim @rhythm.steps_left == max(old @rhythm.steps_left - 1, 0)

  // A calm, walled pool stays calm unless the balloon lands in it or a bobber runs in it.
  claim every pool: Set<Int> {
    if old @water.is_walled(pool) and old @water.is_calm(pool) {
      @water.is_calm(pool)
        or (result is some(splash) and pool.has(splash.cell))
        or old @has_bobber_running_in(pool)
    }
  }

  if @rhythm.is_running() { @water.stir(@terrain.bobbers, @rhythm.push()) }
  @rhythm.step()
  @water.step()
  @balloon.glide(@terrain, @water.push_at(@water.grid.cell_at(@balloon.place)))
  @drop_balloon()
}

fn Pond.drop_balloon(edit self) -> Splash? {
  // Each landing on water makes exactly one splash, under the balloon, and sized by the speed of
  // the impact. Nothing else makes one.
  spec is_over_water = old @water.depths[@water.grid.cell_at(@balloon.place)] > 0
  claim if is_over_water and impact(old @balloon) is some(speed) {
    result == Splash { cell: @water.grid.cell_at(@balloon.place), strength: strength_of(speed) }
  } else {
    result is none
  }

  claim if old @balloon.height > 0.0 and @balloon.height == 0.0 { result is not none }
  claim if result is some(splash) {
    impact(old @balloon) is some(speed) and (F64(splash.strength) - 10.0 * speed).abs() <= 1.001
  }

  claim if result is some(splash) {
    (F64(splash.strength) + 10.0 * old @balloon.climb).abs() < 10.0
  }

  claim if result is some(splash) {
    @water.splashes == old @water.splashes + [splash]
  } else {
    identical(@water, old @water)
  }

  below = @terrain.footing_at(@balloon.place)
  speed = try @balloon.fall(below.height())
  if below is not :water { return none }
  splash = Splash { cell: @water.grid.cell_at(@balloon.place), strength: strength_of(speed) }
  prove 0.0 < speed < 100.0 and (speed + old @balloon.climb).abs() < 0.8
  prove (F64(splash.strength) - 10.0 * speed).abs() <= 1.001
  @water.splash(splash.cell, splash.strength)
  splash
}

// The speed at which a balloon hits the water's level in its next step, if it does.
spec fn impact(balloon: Balloon) -> F64? {
  var falling = copy balloon
  falling.fall(0.0)
}

// Every landing is slower than 100, so none reaches the limit.
fn strength_of(speed: F64) -> Strength {
  claim if 0.0 <= speed <= 100.0 { (F64(result) - 10.0 * speed).abs() <= 1.001 }
  claim result > 0

  (10.0 * speed).to_int_clamped(1, 1000)
}

pub fn Pond.is_still(self) -> Bool {
  @water.is_still() and @balloon.is_still() and not @rhythm.is_running()
}
