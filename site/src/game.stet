// The night that's being played, the pod that's being made ready, and the dive that's being shown.
import storage
import ./look_back
import ./playback { Playback, afterglow_ticks, toss_ticks }
import ./rules/chart { Plan }
import ./rules/logbook { Logbook }
import ./rules/plunge { Force, Throw, ticks_per_second }
import ./rules/pod { Air, Pieces, Pod }
import ./rules/station { Station, Win }
import ./sailing
import ./sound

const first_pod = Pod { ballast: 2, air: 80 }
const first_force = 30
const hurried_pace = 4.0

// A whole hint can take longer than a frame, so it's spread over the pod's time in the air.
const hint_steps_per_frame = 5

live saved = storage.slot("logbook", Logbook())
pub live log = @saved.value

var station = sailing.first_station()

pub live night = @station.night
pub live seed = @station.seed
pub live voyage = @station.voyage
pub live dives = @station.dives
pub live dive_log = @station.dive_log
pub live was_advised = @station.was_advised

// Every win of a numbered night is in the logbook, whatever it's worth.
tested claim if @station.win() is some(win) { @log.stars(win.night) >= win.stars }

var wanted = first_pod
pub var throw = Throw { splash: @voyage.chart.boat, force: first_force }

// The ticks since the latest dive splashed. It changes at every frame, so it's kept apart from the
// station, which everything else is worked out from.
pub var clock = 0.0
pub var is_hurrying = false

// A dive lands just when it has been played to its end.
tested claim if @dives.last() is some(dive) { @is_diving == (@clock < F64(dive.last_tick())) }

// The pod only gets as much of the wanted ballast as is left aboard.
pub live pod = Pod { ..@wanted, ballast: min(@wanted.ballast, @voyage.ballast) }

// Restocking the boat can't put any ballast back on the pod but what the last one was thrown with.
tested claim @wanted.ballast == @pod.ballast or @wanted.ballast == @dives.last()?.pod.ballast

pub live forecast = @pod.forecast(@voyage.chart.sea)
pub live is_diving = @voyage.under_way is not none
pub live stars = @station.stars()
pub live can_throw = @voyage.refusal(Plan { pod: @pod, throw: @throw }) is none

pub fn set_ballast(pieces: Pieces) { set_deck(Pod { ..@wanted, ballast: pieces }, @throw) }
pub fn set_air(air: Air) { set_deck(Pod { ..@wanted, air }, @throw) }
pub fn set_force(force: Force) { set_deck(@wanted, Throw { ..@throw, force }) }

pub fn set_splash(x: Int) {
  set_deck(@wanted, Throw { ..@throw, splash: @voyage.chart.within_range(x) })
}

// Whatever sets the load or the aim ends looking back.
fn set_deck(pod: Pod, throw: Throw) {
  @wanted = pod
  @throw = throw
  look_back.end()
}

pub fn arrive(station: Station) {
  @station = station
  set_deck(first_pod, Throw { splash: @voyage.chart.boat, force: first_force })
}

// The load, the aim and the traces of earlier dives stay, for the player to improve on.
pub fn start_over() {
  @station.start_over()
  @clock = F64(@dives.last()?.last_tick() else 0) + afterglow_ticks
  look_back.end()
}

// Loads and aims a pod that will feed someone. Returns false if the skipper has no advice.
pub fn take_advice() -> Bool {
  plan = @station.take_advice() else return false
  set_deck(plan.pod, plan.throw)
  true
}

// Puts an earlier dive's load and aim on deck. Returns false if too little ballast is left.
pub fn load_again(plan: Plan) -> Bool {
  if plan.pod.ballast > @voyage.ballast { return false }
  set_deck(plan.pod, plan.throw)
  true
}

pub fn throw_pod() {
  plan = Plan { pod: @pod, throw: @throw }
  @station.throw(plan) catch _ { return }
  set_deck(plan.pod, plan.throw)
  @clock = -toss_ticks
  sailing.dismiss_bad_link()
}

pub fn toggle_hurry() { @is_hurrying = not @is_hurrying }

// Moves the latest dive on by one frame's worth of time.
pub fn advance(seconds: F64) {
  dive = @dives.last() else return
  (earlier, end) = (@clock, F64(dive.last_tick()))
  pace = if @is_diving and @is_hurrying { hurried_pace } else { 1.0 }
  @clock = min(earlier + seconds * pace * F64(ticks_per_second), end + afterglow_ticks)
  for cue in (Playback { dive, clock: @clock }).cues_since(earlier) { sound.play(cue) }
  if @station.needs_hint() { @station.work_on_hint(hint_steps_per_frame) }
  if @is_diving and @clock >= end { land() }
}

fn land() {
  @station.land()
  if @station.win() is some(win) { save(win) }
}

fn save(win: Win) { @saved.change(it => it.record(win)) }
