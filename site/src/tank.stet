// The pond and its painter. They run as Wasm, and this is all that the page asks of them.
import ./light/glow { Glow }
import ./light/painter { Painter }
import ./rules/balloon { Balloon }
import ./rules/grid { Grid, Point }
import ./rules/pond { Pond }
import ./rules/terrain { Terrain }
import ./rules/water { Splash, Water, steps_per_second }

pub unique type Tank { pond: Pond, painter: Painter, glow: Glow, steps_due: F64 = 0.0 }
  claim -0.5 <= @steps_due < 0.5
  // A mirror has no glow.
  claim if @pond.water.is_still() { @glow.levels.all(level => level == 0) }

pub data Report {
  balloon: Balloon,
  lift: Int,
  splashes: List<Splash>,
  is_mirror: Bool,
  is_still: Bool,
}

export fn Tank.new(take terrain: Terrain, balloon: Balloon) -> Tank {
  claim identical(result.pond.terrain, old terrain) and identical(result.pond.balloon, balloon)
  claim every pool: Set<Int> { result.pond.water.is_calm(pool) }
  claim not result.pond.rhythm.is_running()

  Tank { painter: Painter(terrain), glow: Glow(terrain.grid), pond: Pond(terrain, balloon) }
}

export fn Tank.refit(edit self, take terrain: Terrain, balloon: Balloon) {
  claim identical(@pond.terrain, old terrain) and identical(@pond.balloon, balloon)
  claim every pool: Set<Int> { @pond.water.is_calm(pool) }

  // A resize neither starts the bobbers nor changes how long they have left.
  claim @pond.terrain.bobbers.is_empty() or @pond.rhythm == old @pond.rhythm

  @painter = Painter(terrain)
  @glow = Glow(terrain.grid)
  @pond.refit(terrain, balloon)
}

export fn Tank.turn(edit self, balloon: Balloon) {
  claim identical(@pond.terrain, (old @pond.terrain).turned())

  // A turn never starts the bobbers, and neither adds to their time nor takes from it.
  claim @pond.rhythm.steps_left == old @pond.rhythm.steps_left

  @refit(@pond.terrain.turned(), balloon)
}

export fn Tank.grid(self) -> Grid { @pond.terrain.grid }

export fn Tank.reshape(edit self, take terrain: Terrain) {
  // What's built reaches the water at once.
  claim identical(@pond.terrain, old terrain) and (old terrain).has_depths(@pond.water.depths)

  // Building makes no ripples, and doesn't put off the water's settling.
  claim every pool: Set<Int> {
    if old @pond.water.is_calm(pool) { @pond.water.is_calm(pool) }
  }

  claim @pond.water.steps_left == old @pond.water.steps_left

  // Nor does it start the bobbers, or prolong their run.
  claim @pond.rhythm == old @pond.rhythm or not @pond.rhythm.is_running()

  @painter.reshape(terrain)
  @pond.reshape(terrain)
}

export fn Tank.bat(edit self, way: Point) {
  claim identical(@pond.water, old @pond.water) and @pond.rhythm == old @pond.rhythm

  @pond.bat(way)
}

export fn Tank.bat_toward(edit self, target: Point) {
  claim identical(@pond.water, old @pond.water) and @pond.rhythm == old @pond.rhythm

  @pond.bat_toward(target)
}

export fn Tank.start_bobbers(edit self) {
  claim identical(@pond.water, old @pond.water)
  claim @pond.terrain.bobbers.is_empty() or @pond.rhythm.steps_left >= 26 * 120

  @pond.start_bobbers()
}

export fn Tank.tap_bobbers(edit self) {
  claim identical(@pond.water, old @pond.water)

  // They stop within a second, or start if they were at rest.
  claim if old @pond.rhythm.is_running() {
    @pond.rhythm.steps_left <= min(old @pond.rhythm.steps_left, 120)
  } else {
    @pond.terrain.bobbers.is_empty() or @pond.rhythm.steps_left >= 26 * 120
  }

  @pond.tap_bobbers()
}

// The water waits while it gets no frames, but that mustn't prolong the bobbers' run.
export fn Tank.skip_bobbing(edit self, steps: Size) {
  claim identical(@pond.water, old @pond.water)
  claim @pond.rhythm.steps_left == max(old @pond.rhythm.steps_left - steps, 0)

  @pond.skip_bobbing(steps)
}

// The pond moves in steps of one length, so it behaves the same at any frame rate.
export fn Tank.advance(edit self, seconds: F64) -> Report {
  require 0.0 <= seconds <= 1.0

  // It takes 120 steps a second, and carries what's left of a step over to the next frame.
  claim Pond.step.calls.size <= 121
    and (F64(Pond.step.calls.size) + @steps_due - old @steps_due - 120.0 * seconds).abs() < 1e-6

  // The page hears of each splash once, and no splash is made that it doesn't hear of.
  claim result.splashes == splashes_of(Pond.step.calls)
  claim Water.splash.calls.size == result.splashes.size

  // A calm, walled pool stays calm unless the balloon lands in it or a bobber runs in it.
  claim identical(@pond.terrain, old @pond.terrain)
  claim every pool: Set<Int> {
    if old @pond.water.is_walled(pool) and old @pond.water.is_calm(pool) {
      @pond.water.is_calm(pool)
        or result.splashes.any(splash => pool.has(splash.cell))
        or old @pond.has_bobber_running_in(pool)
    }
  }

  // Each step takes one from the bobbers' run.
  claim @pond.rhythm.steps_left == max(old @pond.rhythm.steps_left - Pond.step.calls.size, 0)

  // A balloon that's afloat makes no more splashes, and without them the countdown runs.
  claim if old @pond.is_afloat() { @pond.is_afloat() and result.splashes.is_empty() }
  claim if result.splashes.is_empty() {
    @pond.steps_to_mirror() <= max(old @pond.steps_to_mirror() - Pond.step.calls.size, 0)
  }

  // The page is told that it's a mirror only when it's flat, and to stop drawing only then.
  claim result.is_mirror == (@pond.water.steps_left == 0)
  claim if result.is_mirror { @pond.water.heights.all(height => height == 0) }
  claim if result.is_still {
    result.is_mirror and not result.balloon.is_flying and not @pond.rhythm.is_running()
  }

  claim identical(result.balloon, @pond.balloon) and result.lift == @pond.rhythm.lift()

  var splashes = List<Splash>()
  @steps_due += seconds * F64(steps_per_second)
  while @steps_due >= 0.5 {
    invariant -0.5 <= @steps_due <= 121.0 and Pond.step.calls.size <= 121
    invariant (F64(Pond.step.calls.size) + @steps_due - old @steps_due - 120.0 * seconds).abs()
      <= F64(Pond.step.calls.size + 1) * 1e-9
    invariant if @pond.water.is_still() { @glow.levels.all(level => level == 0) }
    invariant splashes == splashes_of(Pond.step.calls)
    invariant Water.splash.calls.size == splashes.size
    invariant identical(@pond.terrain, old @pond.terrain)
      and @pond.water.depths == old @pond.water.depths
    invariant every pool: Set<Int> {
      if old @pond.water.is_walled(pool) and old @pond.water.is_calm(pool) {
        @pond.water.is_calm(pool)
          or splashes.any(splash => pool.has(splash.cell))
          or old @pond.has_bobber_running_in(pool)
      }
    }

    invariant if old @pond.is_afloat() { @pond.is_afloat() and splashes.is_empty() }
    invariant if splashes.is_empty() {
      @pond.steps_to_mirror() <= max(old @pond.steps_to_mirror() - Pond.step.calls.size, 0)
    }

    invariant @pond.rhythm.steps_left == max(old @pond.rhythm.steps_left - Pond.step.calls.size, 0)

    prove every pool: Set<Int> {
      if @pond.has_bobber_running_in(pool) { old @pond.has_bobber_running_in(pool) }
    }

    @steps_due -= 1.0
    if @pond.step() is some(splash) { splashes.push(splash) }
    @glow.watch(@pond.water)
  }

  Report {
    balloon: @pond.balloon,
    lift: @pond.rhythm.lift(),
    splashes,
    is_mirror: @pond.water.is_still(),
    is_still: @pond.is_still(),
  }
}

spec fn splashes_of(steps: [CallOf<Pond.step>]) -> [Splash] {
  steps.flat_map(step => if step.result is some(some(splash)) { [splash] } else { [] })
}

export fn Tank.paint(edit self, shows_glow: Bool) -> List<u8> {
  // Only the picture knows whether Glow is on.
  claim identical(@pond, old @pond)

  var bytes = @painter.paint(@pond.water, @pond.balloon)
  if shows_glow { @glow.tint(@pond.water.grid, edit bytes) }
  bytes
}
