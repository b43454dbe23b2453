// The browser's sound. It's behind a port so that a test can listen.
import browser
import ./sound

// It slides from one pitch to another as it dies away.
pub data Note { from: F64, to: F64, seconds: F64, delay: F64 = 0.0 }

pub port Speaker {
  // Starts the audio, or resumes it. Safari allows that only within a click or a key press.
  wake()

  play(note: Note)

  // Cuts off the notes that are playing, and those that are waiting their turn.
  hush()
}

// It's made when the speaker is first woken.
var audio: AudioContext? = none

// Every note since the last hush goes through this.
var mixer: GainNode? = none

// While the sound is off, no note has a way out.
tested claim not sound.is_muted or @mixer is none

pub data BrowserSpeaker {}

pub BrowserSpeaker is Speaker {
  fn wake(self) { start_audio() }
  fn play(self, note: Note) { sound_note(note) }
  fn hush(self) { unplug() }
}

// All of it up to the wait runs within the event. A browser that refuses may never answer, so one
// try mustn't hold up the next.
action start_audio() {
  overlap if running

  if @audio is none and window.supports("AudioContext") { @audio = AudioContext() }
  context = @audio else return
  if context.state == :running { return }

  // If it fails, the next click or key press tries again.
  await context.resume() catch _ { return }
}

fn sound_note(note: Note) {
  context = @audio else return
  output = @mixer else GainNode(context)
  output.connect(context.destination)
  @mixer = output
  glide(context, output, note)
}

fn unplug() {
  if @mixer.take() is some(output) { output.disconnect() }
}

fn glide(context: AudioContext, output: GainNode, note: Note) {
  start = context.current_time + note.delay
  end = start + note.seconds
  tone = OscillatorNode(context, type: :sine)
  tone.frequency.set_value_at_time(note.from, start)
  tone.frequency.exponential_ramp_to_value_at_time(note.to, end)
  volume = GainNode(context)
  volume.gain.set_value_at_time(0.001, start)
  volume.gain.exponential_ramp_to_value_at_time(0.12, start + 0.01)
  volume.gain.exponential_ramp_to_value_at_time(0.001, end)
  tone.connect(volume)
  volume.connect(output)
  tone.start(start)
  tone.stop(end)
}
