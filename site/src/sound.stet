import browser
import storage

live muting = storage.slot("muted", false)
pub live is_muted = @muting.value

// A browser allows sound only after a click or a key press, so this is made for the first note.
var audio: AudioContext? = none

pub fn toggle() { @muting.set(not @is_muted) }

// A pot rings higher and longer as more of it is mended. `share` runs from 0 to 1.
pub fn clink(share: F64) {
  pitch = 520.0 + 360.0 * share
  note(pitch, 0.3 + 0.7 * share, 0.18)
  note(2.76 * pitch, 0.15, 0.07)
}

pub fn knock() { note(190.0, 0.1, 0.2, glide: 0.6) }

// A vessel's note rises as it fills.
pub fn bubble(share: F64) {
  note((260.0 + 520.0 * share) * (0.8 + F64(Random.below(40)) / 100.0), 0.09, 0.06, glide: 1.7)
}

pub fn fanfare() {
  for i, pitch in [392.0, 440.0, 523.3, 659.3, 587.3, 784.0] {
    note(pitch, 0.9, 0.14, delay: 0.14 * F64(i))
  }
}

// The pitch is multiplied by `glide` as the note fades.
fn note(pitch: F64, seconds: F64, loudness: F64, glide: F64 = 1.0, delay: F64 = 0.0) {
  if @is_muted { return }
  if @audio is none and window.supports("AudioContext") { @audio = AudioContext() }
  context = @audio else return
  start = context.current_time + delay
  (tone, volume) = (OscillatorNode(context), GainNode(context))
  tone.frequency.set_value_at_time(pitch, start)
  tone.frequency.exponential_ramp_to_value_at_time(pitch * glide, start + seconds)
  volume.gain.set_value_at_time(loudness, start)
  volume.gain.exponential_ramp_to_value_at_time(0.001, start + seconds)
  tone.connect(volume)
  volume.connect(context.destination)
  tone.start(start)
  tone.stop(start + seconds)
}
