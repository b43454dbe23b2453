// The clock that plays the latest dive back, sounds what happens in it, and lands it.
import ./game
import ./playback { Playback, afterglow_ticks, toss_ticks }
import ./rules/plunge { ticks_per_second }
import ./sound

const hurried_pace = 4.0

// A hidden tab gets no frames, so a longer gap than this counts as a pause.
const longest_frame_ms = 250.0

// The ticks since the latest dive splashed. It changes at every frame, so it's kept apart from the
// station, which everything else is worked out from.
pub var ticks = 0.0
pub var is_hurrying = false

// A dive lands just when it has been played to its end.
tested claim if game.dives.last() is some(dive) {
  game.is_diving == (@ticks < F64(dive.last_tick()))
}

pub fn toggle_hurry() { @is_hurrying = not @is_hurrying }

pub fn start_toss() { @ticks = -toss_ticks }

pub fn skip_to_end() {
  @ticks = F64(game.dives.last()?.last_tick() else 0) + afterglow_ticks
}

// It starts before the pictures do, so in each frame it moves before they're painted.
task keep_time {
  var last_frame = await Window.next_frame()
  loop {
    now = await Window.next_frame()
    advance(min(now - last_frame, longest_frame_ms) / 1000.0)
    last_frame = now
  }
}

fn advance(seconds: F64) {
  dive = game.dives.last() else return
  (earlier, end) = (@ticks, F64(dive.last_tick()))
  pace = if game.is_diving and @is_hurrying { hurried_pace } else { 1.0 }
  @ticks = min(earlier + seconds * pace * F64(ticks_per_second), end + afterglow_ticks)
  for cue in (Playback { dive, clock: @ticks }).cues_since(earlier) { sound.play(cue) }
  game.work_on_hint()
  if game.is_diving and @ticks >= end { game.land() }
}
