// A few short sounds, which are made on the spot.
import storage
import ./playback { Cue }
import ./speaker { Note, Speaker }

live muted = storage.slot("muted", false)
pub live is_muted = @muted.value

pub fn toggle() { @muted.set(not @is_muted) }

// It isn't left to `toggle`, since another tab can turn the sound off too.
task hush_when_muted {
  run while @is_muted

  Speaker.hush()
}

// It has to be called within the player's own click, release or key press.
pub fn wake() {
  claim if old @is_muted { Speaker.wake never called } else { Speaker.wake called }

  if not @is_muted { Speaker.wake() }
}

pub fn play(cue: Cue) {
  claim if old @is_muted { Speaker.play never called } else { Speaker.play called }

  if @is_muted { return }
  for note in notes(cue) { Speaker.play(note) }
}

fn notes(cue: Cue) -> List<Note> {
  match cue {
    :splash => [Note { from: 420.0, to: 90.0, seconds: 0.18 }] + [1.0, 2.0, 3.0, 4.0].map(bubble)
    :squeeze => [Note { from: 220.0, to: 45.0, seconds: 1.4 }]
    :meal => [chime(523.25, 0.0), chime(659.25, 0.11), chime(783.99, 0.22), chime(1046.5, 0.33)]
    :theft => [
      Note { from: 311.0, to: 294.0, seconds: 0.25 },
      Note { from: 233.0, to: 196.0, seconds: 0.5, delay: 0.2 },
    ]
  }
}

fn bubble(number: F64) -> Note {
  pitch = 260.0 + 70.0 * number
  Note { from: pitch, to: pitch * 2.0, seconds: 0.09, delay: 0.1 + 0.07 * number }
}

fn chime(pitch: F64, delay: F64) -> Note { Note { from: pitch, to: pitch, seconds: 0.9, delay } }
