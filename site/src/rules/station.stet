// The boat's time at one place: which night it is, the attempt in progress, and the dives on show.
import ./animal { Animal }
import ./chart { Chart, Plan }
import ./dive { Dive }
import ./dive_log { DiveLog, Entry }
import ./hint { Search, is_right }
import ./link { Seed }
import ./nights { nights }
import ./open_water
import ./pod { Pod }
import ./setup { Setup }
import ./voyage { Voyage }

const dives_kept = 4
pub const most_stars = 3

pub type Stars = Int where 0 <= it <= most_stars

// Each slip costs a star, but a night that's won always earns one.
fn stars_for(slips: Size) -> Stars {
  claim result == if slips <= 2 { 3 - slips } else { 1 }

  max(most_stars - slips, 1)
}

expect [0, 1, 2, 3].map(slips => stars_for(slips)) == [3, 2, 1, 1]

pub type Station {
  // It's none in open water.
  pub readonly night: Size?,
  // It's none on a numbered night.
  pub readonly seed: Seed? = none,
  pub readonly voyage: Voyage,
  // The latest dives at this place, oldest first. The page plays back the last of them.
  pub readonly dives: List<Dive> = [],
  // It's only cleared by sailing elsewhere, since starting over keeps the load that was advised.
  pub readonly was_advised: Bool = false,
  pub readonly dive_log: DiveLog = DiveLog(),
  // The hint for a miss that's under way. It's private, so nothing can show it early.
  search: Search? = none,
}
  // A night is played on its own chart.
  claim if @night is some(night) { night < nights.size and @voyage.chart == nights[night] }
  // Open water always has a seed, which makes the very sea that the boat is in.
  claim (@seed is none) == (@night is not none)
  claim if @seed is some(seed) { @voyage.chart == open_water.chart(seed) }
  // The dive that's shown is the one under way, or else the one that the page reports on.
  claim if @voyage.under_way is some(dive) { @dives.last() == dive }
  claim if @voyage.under_way is none and @voyage.finished.last() is some(dive) {
    @dives.last() == dive
  }
  // The dives on show end with this attempt's, as many as four of them.
  claim @dives.size <= 4 and @dives.ends_with(last_four(thrown(@voyage)))
  // The page reports on the top row of the log.
  claim if @voyage.finished.last() is some(dive) { @dive_log.entries.first()?.dive == dive }
  claim every entry in @dive_log.entries { has_right_hint(entry, @voyage.chart) }
  claim match @search {
    some(search) => @voyage.under_way is some(dive)
      and dive.guest() is none
      and is_setup_for(search.setup, @voyage.chart, @voyage.waiting, dive.pod)
      and search.miss == dive.throw
    none => @voyage.under_way is none or @voyage.under_way?.guest() is not none
  }
  // Only sailing elsewhere, which makes a new Station, changes the place or clears the skipper's
  // price.
  claim every method {
    @night == old @night
      and @seed == old @seed
      and @voyage.chart == old @voyage.chart
      and (@was_advised or not old @was_advised)
  }

// Just the pods that fed no guest have a hint, and it's right for those who were waiting then.
spec fn has_right_hint(entry: Entry, chart: Chart) -> Bool {
  hint = entry.hint else return entry.dive.guest() is not none
  setup = Setup { sea: chart.sea, boat: chart.boat, waiting: entry.waiting, pod: entry.dive.pod }
  entry.dive.guest() is none and is_right(hint, setup, entry.dive.throw)
}

spec fn is_setup_for(setup: Setup, chart: Chart, waiting: [Animal], pod: Pod) -> Bool {
  setup.sea == chart.sea
    and setup.boat == chart.boat
    and setup.waiting == waiting
    and setup.pod == pod
}

spec fn thrown(voyage: Voyage) -> [Dive] {
  if voyage.under_way is some(dive) { voyage.finished + [dive] } else { voyage.finished }
}

spec fn last_four(dives: [Dive]) -> [Dive] { dives[max(dives.size - 4, 0)..] }

pub fn Station.on_night(night: Size) -> Station {
  require night < nights.size
  claim result.night == night and result.voyage == Voyage(nights[night])
  claim result.dives.is_empty() and not result.was_advised and result.dive_log.total == 0

  Station { night, voyage: Voyage(nights[night]) }
}

pub fn Station.in_open_water(seed: Seed) -> Station {
  claim result.night is none and result.seed == seed
  claim result.voyage == Voyage(open_water.chart(seed))
  claim result.dives.is_empty() and not result.was_advised and result.dive_log.total == 0

  Station { night: none, seed, voyage: Voyage(open_water.chart(seed)) }
}

pub fn Station.throw(edit self, plan: Plan) {
  claim succeeds == (old @voyage.refusal(plan) is none)
  claim if fails { identical(self, old self) }
  claim if succeeds {
    dive = Dive(@voyage.chart.sea, old @voyage.waiting, plan.pod, plan.throw)
    @voyage.under_way == dive and @dives == last_four(old @dives + [dive])
  }

  claim @voyage.finished == old @voyage.finished and @was_advised == old @was_advised
  claim @dive_log == old @dive_log

  @voyage.throw(plan)
  if @dives.size == dives_kept { _ = @dives.remove(0) }
  dive = @voyage.under_way else panic("a throw starts a dive")
  @dives.push(dive)
  if dive.guest() is none {
    chart = @voyage.chart
    setup = Setup { sea: chart.sea, boat: chart.boat, waiting: @voyage.waiting, pod: plan.pod }
    @search = Search(setup, plan.throw)
  }
}

pub fn Station.needs_hint(self) -> Bool { @search is some(search) and search.hint is none }

// Gets on with the hint, so that landing has less of it left to do.
pub fn Station.work_on_hint(edit self, steps: Size) {
  claim @voyage == old @voyage and @dives == old @dives
  claim @dive_log == old @dive_log and @was_advised == old @was_advised

  if edit @search is some(search) {
    for _ in 0..steps { search.step() }
  }
}

pub fn Station.land(edit self) {
  claim @voyage.under_way is none and @voyage.finished == thrown(old @voyage)
  claim @dives == old @dives and @was_advised == old @was_advised

  // The dive gets the top row of the log, and the others move down as they are.
  claim if old @voyage.under_way is some(dive) {
    @dive_log.total == old @dive_log.total + 1
      and @dive_log.entries[0].dive == dive
      and @dive_log.entries[0].waiting == old @voyage.waiting
      and every row in 1..@dive_log.entries.size {
        @dive_log.entries[row] == (old @dive_log.entries)[row - 1]
      }
  } else {
    @dive_log == old @dive_log
  }

  dive = @voyage.under_way else return
  hint = if edit @search is some(search) { search.finish() } else { none }
  @dive_log.add(dive, @voyage.waiting, hint)
  @search = none
  @voyage.land()
}

// The earlier dives stay, for the player to improve on, but one that's under way is taken back.
pub fn Station.start_over(edit self) {
  claim @voyage == Voyage(@voyage.chart) and @was_advised == old @was_advised
  claim @dive_log == old @dive_log
  claim if old @voyage.under_way is some(dive) {
    @dives + [dive] == old @dives
  } else {
    @dives == old @dives
  }

  if @voyage.under_way is not none { _ = @dives.pop() }
  @voyage = Voyage(@voyage.chart)
  @search = none
}

// The next plan on the way to a win. The skipper charges nothing if there isn't one.
pub fn Station.take_advice(edit self) -> Plan? {
  claim result == @voyage.advice() and @was_advised == (old @was_advised or result is not none)
  claim @voyage == old @voyage and @dives == old @dives and @dive_log == old @dive_log

  plan = try @voyage.advice()
  @was_advised = true
  plan
}

// What the night is worth, if it's won with no more slips.
pub fn Station.stars(self) -> Stars {
  claim result == max(1, 3 - @voyage.wasted() - (if @was_advised { 1 } else { 0 }))

  stars_for(@voyage.wasted() + (if @was_advised { 1 } else { 0 }))
}

// The logbook takes nothing but a Win, and no other file can make or alter one.
pub type Win { pub readonly night: Size, pub readonly stars: Stars }

// It's none until every guest has been fed, and always in open water.
pub fn Station.win(self) -> Win? {
  claim (result is none) == (@night is none or @voyage.hungry_guests() > 0)
  claim if result is some(win) { win.night == @night and win.stars == @stars() }

  // Stars never go to a night whose own guests haven't all eaten in this attempt.
  claim if result is some(win) {
    every animal in nights[win.night].animals {
      not animal.is_guest() or @voyage.finished.any(dive => dive.ending == :eaten(animal))
    }
  }

  if @voyage.outcome() != :all_fed { return none }
  Win { night: try @night, stars: @stars() }
}
