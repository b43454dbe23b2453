// A few short sounds, which are made on the spot.
import browser
import storage
import ./playback { Cue }

live muted = storage.slot("muted", false)
pub live is_muted = @muted.value

// A browser allows sound only after a click or a key press, so this is made for the first cue.
var audio: AudioContext? = none

pub fn toggle() { @muted.set(not @is_muted) }

pub fn play(cue: Cue) {
  claim if old @is_muted { glide never called }

  if @is_muted { return }
  if @audio is none and window.supports("AudioContext") { @audio = AudioContext() }
  context = @audio else return
  match cue {
    :splash => {
      glide(context, 420.0, 90.0, 0.18)
      for bubble in 1..=4 {
        pitch = 260.0 + 70.0 * F64(bubble)
        glide(context, pitch, pitch * 2.0, 0.09, delay: 0.1 + 0.07 * F64(bubble))
      }
    }
    :squeeze => glide(context, 220.0, 45.0, 1.4)
    :meal => for step, pitch in [523.25, 659.25, 783.99, 1046.5] {
      glide(context, pitch, pitch, 0.9, delay: 0.11 * F64(step))
    }
    :theft => {
      glide(context, 311.0, 294.0, 0.25)
      glide(context, 233.0, 196.0, 0.5, delay: 0.2)
    }
  }
}

// A note that slides from one pitch to another as it dies away.
fn glide(context: AudioContext, from: F64, to: F64, seconds: F64, delay: F64 = 0.0) {
  start = context.current_time + delay
  tone = OscillatorNode(context, type: :sine)
  tone.frequency.set_value_at_time(from, start)
  tone.frequency.exponential_ramp_to_value_at_time(to, start + seconds)
  volume = GainNode(context)
  volume.gain.set_value_at_time(0.001, start)
  volume.gain.exponential_ramp_to_value_at_time(0.12, start + 0.01)
  volume.gain.exponential_ramp_to_value_at_time(0.001, start + seconds)
  tone.connect(volume)
  volume.connect(context.destination)
  tone.start(start)
  tone.stop(start + seconds)
}
