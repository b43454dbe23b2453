// The night that's being played, the pod that's being made ready, and the dive that's being shown.
import storage
import ./playback { Playback, afterglow_ticks, toss_ticks }
import ./rules/chart { Chart, Plan }
import ./rules/dive { Dive }
import ./rules/logbook { Logbook, stars_for }
import ./rules/nights { nights }
import ./rules/open_water
import ./rules/plunge { Force, Throw, ticks_per_second }
import ./rules/pod { Air, Pieces, Pod }
import ./rules/voyage { Voyage }
import ./sound

const first_pod = Pod { ballast: 2, air: 80 }
const first_force = 30
const hurried_pace = 4.0
const dives_kept = 4

live saved = storage.slot("logbook", Logbook {})
pub live log = @saved.value

// It's none in open water.
pub var night: Int? = @log.next_night(nights.size)
pub var voyage = Voyage(nights[@night else 0])

var wanted = first_pod
pub var throw = Throw { splash: @voyage.chart.boat, force: first_force }

// The latest dives at this place, oldest first, and the ticks since the last of them splashed.
pub var dives: List<Dive> = []
pub var clock = 0.0
pub var is_hurrying = false

// It's only cleared by sailing elsewhere, since starting over keeps the load that was advised.
pub var was_advised = false

// The pod only gets as much of the wanted ballast as is left aboard.
pub live pod = Pod { ..@wanted, ballast: min(@wanted.ballast, @voyage.ballast) }
pub live forecast = @pod.forecast(@voyage.chart.sea)
pub live dive_forecast = @dives.last().map(dive => dive.pod.forecast(@voyage.chart.sea))
pub live is_diving = @voyage.under_way is not none
pub live stars = stars_for(@voyage.wasted() + (if @was_advised { 1 } else { 0 }))
pub live can_throw = @voyage.refusal(Plan { pod: @pod, throw: @throw }) is none

pub fn set_ballast(pieces: Pieces) { @wanted.ballast = pieces }
pub fn set_air(air: Air) { @wanted.air = air }
pub fn set_splash(x: Int) { @throw.splash = @voyage.chart.within_range(x) }
pub fn set_force(force: Force) { @throw.force = force }

pub fn sail_to(night: Int) {
  if night == @night { return }
  @night = night
  arrive(nights[night])
}

pub fn sail_to_open_water() {
  @night = none
  arrive(open_water.chart(Random.below(1_000_000_000)))
}

fn arrive(chart: Chart) {
  @voyage = Voyage(chart)
  @wanted = first_pod
  @throw = Throw { splash: @voyage.chart.boat, force: first_force }
  @dives = []
  @was_advised = false
}

// The load, the aim and the traces of earlier dives stay, for the player to improve on.
pub fn start_over() {
  if @is_diving { _ = @dives.pop() }
  @voyage = Voyage(@voyage.chart)
  @clock = F64(@dives.last()?.last_tick() else 0) + afterglow_ticks
}

// Loads and aims a pod that will feed someone. Returns false if there's too little ballast for one.
pub fn take_advice() -> Bool {
  plan = @voyage.advice() else return false
  @wanted = plan.pod
  @throw = plan.throw
  @was_advised = true
  true
}

pub fn throw_pod() {
  @voyage.throw(Plan { pod: @pod, throw: @throw }) catch _ { return }
  if @dives.size == dives_kept { _ = @dives.remove(0) }
  @dives.push(@voyage.under_way else panic("a throw starts a dive"))
  @clock = -toss_ticks
}

pub fn toggle_hurry() { @is_hurrying = not @is_hurrying }

// Moves the latest dive on by one frame's worth of time.
pub fn advance(seconds: F64) {
  dive = @dives.last() else return
  (earlier, end) = (@clock, F64(dive.last_tick()))
  pace = if @is_diving and @is_hurrying { hurried_pace } else { 1.0 }
  @clock = min(earlier + seconds * pace * F64(ticks_per_second), end + afterglow_ticks)
  for cue in (Playback { dive, clock: @clock }).cues_since(earlier) { sound.play(cue) }
  if @is_diving and @clock >= end { land() }
}

fn land() {
  @voyage.land()
  if @voyage.outcome() != :all_fed { return }
  won = @night else return
  earned = @stars
  @saved.change(it => it.record(won, earned))
}
