// The browser's sound. It's behind a port so that a test can listen.
import browser

// It slides from one pitch to another as it dies away.
pub data Note { from: F64, to: F64, seconds: F64, delay: F64 = 0.0 }

pub port Speaker {
  play(note: Note)
}

// A browser allows sound only after a click or a key press, so this is made for the first note.
var audio: AudioContext? = none

pub data BrowserSpeaker {}

pub BrowserSpeaker is Speaker {
  fn play(self, note: Note) {
    if speaker.audio is none and window.supports("AudioContext") { speaker.audio = AudioContext() }
    if speaker.audio is some(context) { glide(context, note) }
  }
}

fn glide(context: AudioContext, note: Note) {
  start = context.current_time + note.delay
  end = start + note.seconds
  tone = OscillatorNode(context, type: :sine)
  tone.frequency.set_value_at_time(note.from, start)
  tone.frequency.exponential_ramp_to_value_at_time(note.to, end)
  volume = GainNode(context)
  volume.gain.set_value_at_time(0.001, start)
  volume.gain.exponential_ramp_to_value_at_time(0.12, start + 0.01)
  volume.gain.exponential_ramp_to_value_at_time(0.001, end)
  tone.connect(volume)
  volume.connect(context.destination)
  tone.start(start)
  tone.stop(end)
}
