// A soft note for each splash, if the person has asked for sound.
import browser
import ./rules/grid { Grid }
import ./rules/water { Splash }

// Any notes of a pentatonic scale sound well together.
const scale = [261.63, 293.66, 329.63, 392.0, 440.0, 523.25, 587.33, 659.25, 783.99, 880.0]

pub var is_on = false

// A browser allows sound only after a click, so this is made at the first one.
var audio: AudioContext? = none

pub fn toggle() {
  @is_on = not @is_on
  if @audio is none and window.supports("AudioContext") { @audio = AudioContext() }
}

data Note { frequency: F64, volume: F64, pan: F64 }

// A harder landing is lower and louder, so a skipping balloon plays a rising run.
fn note_for(splash: Splash, area: Grid) -> Note {
  force = F64(splash.strength) / 1000.0
  Note {
    frequency: scale[(11.5 - 14.0 * force).to_int_clamped(0, scale.size - 1)],
    volume: 0.02 + 0.2 * force,
    pan: area.place_of(splash.cell).x / area.far_corner().x - 0.5,
  }
}

pub fn play(splash: Splash, area: Grid) {
  if not @is_on { return }
  context = @audio else return
  note = note_for(splash, area)
  now = context.current_time

  // The pitch slides up into the note, as a drip's does.
  tone = OscillatorNode(context)
  tone.frequency.set_value_at_time(0.6 * note.frequency, now)
  tone.frequency.exponential_ramp_to_value_at_time(note.frequency, now + 0.05)
  volume = GainNode(context)
  volume.gain.set_value_at_time(0.0001, now)
  volume.gain.exponential_ramp_to_value_at_time(note.volume, now + 0.015)
  volume.gain.exponential_ramp_to_value_at_time(0.0001, now + 1.6)
  side = StereoPannerNode(context, pan: note.pan)
  tone.connect(volume)
  volume.connect(side)
  side.connect(context.destination)
  tone.start(now)
  tone.stop(now + 1.6)
}
