// The time that all of a pond's bobbers keep. There's only one, so they can't fall out of step.
import math { tau }
import ./water { steps_per_second }

const longest_run = 28 * steps_per_second

// Seven bobs take two seconds.
const bobs_in_bar = 7
const steps_in_bar = 2 * steps_per_second

const wave: List<Int> = List.filled_by(steps_in_bar, beat => {
  (1000.0 * (tau * F64(bobs_in_bar * beat) / F64(steps_in_bar)).sin()).to_int_clamped()
})

// They ease in and out over two whole bobs, which adds no water to the pond.
const full_swell = 69

// A bobber pushes about as hard as a middling landing does.
const hardest_push = 220_000

pub type Rhythm { beat: Int, swell: Int, pub readonly steps_left: Int }
  claim 0 <= @beat < steps_in_bar and 0 <= @swell <= min(full_swell, @steps_left)
  // Bobbers stop within 30 seconds of their last start.
  claim @steps_left <= 30 * 120

// At rest.
pub fn Rhythm.new() -> Rhythm { Rhythm { beat: 0, swell: 0, steps_left: 0 } }

pub fn Rhythm.is_running(self) -> Bool { @steps_left > 0 }

// Bobbers that are already running keep their beat.
pub fn Rhythm.start(edit self) {
  // They then run for at least 25 seconds before the second in which they ease to a stop.
  claim @steps_left >= 26 * 120
  claim @lift() == old @lift()

  @steps_left = longest_run
}

pub fn Rhythm.stop(edit self) {
  claim @steps_left <= min(old @steps_left, 120)
  claim @lift() == old @lift()

  @steps_left = @swell
}

// Takes steps that were never run off the time that's left.
pub fn Rhythm.skip(edit self, steps: Size) {
  claim @steps_left == max(old @steps_left - steps, 0)

  @steps_left = max(@steps_left - steps, 0)
  @swell = min(@swell, @steps_left)
}

pub fn Rhythm.step(edit self) {
  claim @steps_left == max(old @steps_left - 1, 0)

  if not @is_running() { return }
  @steps_left -= 1
  @swell = min(@swell + 1, min(full_swell, @steps_left))
  @beat = (@beat + 1) % steps_in_bar
}

// How high each bobber is, in thousandths of a full bob.
pub fn Rhythm.lift(self) -> Int {
  claim @is_running() or result == 0

  wave[@beat] * @swell / full_swell
}

// What each bobber adds to the rise of the water under it.
pub fn Rhythm.push(self) -> Int { @lift() * hardest_push / 1000 }
