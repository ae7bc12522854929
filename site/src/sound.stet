// A few soft sounds, all made of one kind of note.
import browser
import storage
import ./rules/routes { Height }

live muting = storage.slot("muted", false)
pub live is_muted = @muting.value

// A browser allows sound only after a click or a key press, so this is made for the first note.
var audio: AudioContext? = none

// A pentatonic scale, with a note for each height.
const pitches = [261.6, 293.7, 329.6, 392.0, 440.0, 523.3]

pub fn toggle() { @muting.set(not @is_muted) }

pub fn leaf(height: Height) { play(pitches[height - 1], length: 0.3, volume: 0.14) }

pub fn raindrop() {
  play(700.0 + F64(Random.below(1100)), glide: 1.6, length: 0.07, volume: 0.035)
}

pub fn frog_song() {
  for at, pitch in pitches {
    play(pitch * 2.0, glide: 1.03, length: 0.35, volume: 0.08, delay: F64(at) * 0.09)
  }
}

// The pitch slides to `glide` times itself as the note fades.
fn play(pitch: F64, glide: F64 = 1.0, length: F64 = 0.2, volume: F64 = 0.1, delay: F64 = 0.0) {
  if @is_muted { return }
  if @audio is none and window.supports("AudioContext") { @audio = AudioContext() }
  context = @audio else return
  start = context.current_time + delay
  tone = OscillatorNode(context, type: :sine)
  tone.frequency.set_value_at_time(pitch, start)
  tone.frequency.exponential_ramp_to_value_at_time(pitch * glide, start + length)
  fade = GainNode(context)
  fade.gain.set_value_at_time(0.0, start)
  fade.gain.linear_ramp_to_value_at_time(volume, start + 0.008)
  fade.gain.exponential_ramp_to_value_at_time(0.001, start + length)
  tone.connect(fade)
  fade.connect(context.destination)
  tone.start(start)
  tone.stop(start + length)
}
