// The clinks and chimes, which are all made on the spot.
import browser
import storage
import ../rules/game { Outcome }

live muted = storage.slot("muted", false)
pub live is_muted = @muted.value

// A browser allows sound only after a click or a key press, so this is made for the first note.
var audio: AudioContext? = none

pub fn toggle() { @muted.set(not @is_muted) }

// Metal rings with overtones that aren't in tune with each other.
pub fn clink() {
  for frequency in [2093.0, 3310.0, 4790.0] { ring(frequency, volume: 0.03, seconds: 0.16) }
}

// Each hop of a rumor is a note higher than the last.
pub fn whisper(hop: Int) { ring(pitch(2 * hop + 5), volume: 0.07, seconds: 0.3) }

pub fn ending(outcome: Outcome) {
  tune: List<Int> = match outcome {
    :playing => []
    :won => [0, 4, 7, 12, 16]
    :leaked => [-8, -9, -14]
  }

  for i, note in tune {
    ring(pitch(note), volume: 0.11, seconds: 0.6, delay: F64(i) * 0.11)
  }
}

fn pitch(semitones_above_c: Int) -> F64 { 523.25 * 2.0.pow(F64(semitones_above_c) / 12.0) }

fn ring(frequency: F64, volume: F64 = 0.1, seconds: F64 = 0.3, delay: F64 = 0.0) {
  if @is_muted { return }
  if @audio is none and window.supports("AudioContext") { @audio = AudioContext() }
  context = @audio else return
  start = context.current_time + delay
  tone = OscillatorNode(context, frequency: frequency, type: :triangle)
  fade = GainNode(context)
  fade.gain.set_value_at_time(volume, start)
  fade.gain.exponential_ramp_to_value_at_time(0.001, start + seconds)
  tone.connect(fade)
  fade.connect(context.destination)
  tone.start(start)
  tone.stop(start + seconds)
}
