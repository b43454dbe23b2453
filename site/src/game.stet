// The night that's being played, and the moves that change it.
import ./best_stars
import ./deck
import ./dive_clock
import ./look_back
import ./rules/station { Station }
import ./sailing

// A whole hint can take longer than a frame, so it's spread over the pod's time in the air.
const hint_steps_per_frame = 5

var station = sailing.first_station()

pub live night = @station.night
pub live seed = @station.seed
pub live voyage = @station.voyage
pub live dives = @station.dives
pub live dive_log = @station.dive_log
pub live was_advised = @station.was_advised
pub live is_diving = @voyage.under_way is not none
pub live stars = @station.stars()

// Every win of a numbered night is in the logbook, whatever it's worth.
tested claim if @station.win() is some(win) { best_stars.on_night(win.night) >= win.stars }

pub fn arrive(station: Station) {
  @station = station
  deck.set(deck.first_plan())
}

// The load, the aim and the traces of earlier dives stay, for the player to improve on.
pub fn start_over() {
  @station.start_over()
  dive_clock.skip_to_end()
  look_back.end()
}

// Loads and aims a pod that will feed someone. Returns false if the skipper has no advice.
pub fn take_advice() -> Bool {
  plan = @station.take_advice() else return false
  deck.set(plan)
  true
}

pub fn throw_pod() {
  plan = deck.plan
  @station.throw(plan) catch _ { return }

  // The deck keeps the load as it was thrown, which may have had less ballast than was wanted.
  deck.set(plan)
  dive_clock.start_toss()
  sailing.dismiss_bad_link()
}

// Does one frame's share of the hint for a miss that's under way.
pub fn work_on_hint() {
  if @station.needs_hint() { @station.work_on_hint(hint_steps_per_frame) }
}

pub fn land() {
  @station.land()
  if @station.win() is some(win) { best_stars.save(win) }
}
