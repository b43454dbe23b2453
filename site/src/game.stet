// The night that's being played, and the dive that's being shown.
import ./best_stars
import ./deck
import ./look_back
import ./playback { Playback, afterglow_ticks, toss_ticks }
import ./rules/plunge { ticks_per_second }
import ./rules/station { Station }
import ./sailing
import ./sound

const hurried_pace = 4.0

// A whole hint can take longer than a frame, so it's spread over the pod's time in the air.
const hint_steps_per_frame = 5

var station = sailing.first_station()

pub live night = @station.night
pub live seed = @station.seed
pub live voyage = @station.voyage
pub live dives = @station.dives
pub live dive_log = @station.dive_log
pub live was_advised = @station.was_advised

// Every win of a numbered night is in the logbook, whatever it's worth.
tested claim if @station.win() is some(win) { best_stars.on_night(win.night) >= win.stars }

// The ticks since the latest dive splashed. It changes at every frame, so it's kept apart from the
// station, which everything else is worked out from.
pub var clock = 0.0
pub var is_hurrying = false

// A dive lands just when it has been played to its end.
tested claim if @dives.last() is some(dive) { @is_diving == (@clock < F64(dive.last_tick())) }

pub live is_diving = @voyage.under_way is not none
pub live stars = @station.stars()

pub fn arrive(station: Station) {
  @station = station
  deck.set(deck.first_plan())
}

// The load, the aim and the traces of earlier dives stay, for the player to improve on.
pub fn start_over() {
  @station.start_over()
  @clock = F64(@dives.last()?.last_tick() else 0) + afterglow_ticks
  look_back.end()
}

// Loads and aims a pod that will feed someone. Returns false if the skipper has no advice.
pub fn take_advice() -> Bool {
  plan = @station.take_advice() else return false
  deck.set(plan)
  true
}

pub fn throw_pod() {
  plan = deck.plan
  @station.throw(plan) catch _ { return }

  // The deck keeps the load as it was thrown, which may have had less ballast than was wanted.
  deck.set(plan)
  @clock = -toss_ticks
  sailing.dismiss_bad_link()
}

pub fn toggle_hurry() { @is_hurrying = not @is_hurrying }

// Moves the latest dive on by one frame's worth of time.
pub fn advance(seconds: F64) {
  dive = @dives.last() else return
  (earlier, end) = (@clock, F64(dive.last_tick()))
  pace = if @is_diving and @is_hurrying { hurried_pace } else { 1.0 }
  @clock = min(earlier + seconds * pace * F64(ticks_per_second), end + afterglow_ticks)
  for cue in (Playback { dive, clock: @clock }).cues_since(earlier) { sound.play(cue) }
  if @station.needs_hint() { @station.work_on_hint(hint_steps_per_frame) }
  if @is_diving and @clock >= end { land() }
}

fn land() {
  @station.land()
  if @station.win() is some(win) { best_stars.save(win) }
}
