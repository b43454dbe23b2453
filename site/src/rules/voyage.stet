// A night in progress: what's left aboard, and who is still hungry.
import ./animal { Animal }
import ./chart { Chart, Plan, plan_feeds_its_guest, throwing_range }
import ./dive { Dive }
import ./pod { Pieces }

pub type Refusal = pod_in_the_water | night_is_over | short_of_ballast | out_of_range

// `needed` is how many pieces the plans of the hungry guests take in all.
pub type Shortage = pods | ballast(needed: Int)

pub type Outcome = all_fed | out_of_pods

pub type Voyage {
  pub readonly chart: Chart,
  pub readonly pods: Size,
  pub readonly ballast: Size,
  // The guests who are still hungry, and the thieves, who always are.
  pub readonly waiting: List<Animal>,
  pub readonly under_way: Dive? = none,
  pub readonly finished: List<Dive> = [],
}
  // Every pod and every piece of ballast is either aboard or was thrown.
  claim @pods + @finished.size + (if @under_way is none { 0 } else { 1 }) == @chart.pods
  claim @ballast + @finished.sum(pieces) + (@under_way?.pod.ballast else 0) == @chart.ballast
  // Each guest that has stopped waiting took a pod of its own.
  claim @waiting.size + @finished.count(fed_a_guest) == @chart.animals.size
  // An animal only stops waiting by eating, and a thief never does.
  claim every animal: Animal {
    @waiting.count(it => it == animal) + @finished.count(dive => dive.guest() == animal)
      == @chart.animals.count(it => it == animal)
  }
  claim every animal in @chart.animals { animal.is_guest() or @waiting.has(animal) }
  claim if @under_way?.guest() is some(guest) { @waiting.has(guest) }

fn pieces(dive: Dive) -> Int { dive.pod.ballast }

fn fed_a_guest(dive: Dive) -> Bool { dive.guest() is not none }

pub fn Voyage.new(chart: Chart) -> Voyage {
  claim identical(result.chart, chart) and result.waiting == chart.animals
  claim result.under_way is none and result.finished.is_empty()

  Voyage {
    chart: copy chart,
    pods: chart.pods,
    ballast: chart.ballast,
    waiting: copy chart.animals,
  }
}

pub fn Voyage.hungry_guests(self) -> Int {
  claim result == @waiting.count(animal => animal.species != :humboldt_squid)

  @waiting.count(animal => animal.is_guest())
}

// It's none while there's more to do.
pub fn Voyage.outcome(self) -> Outcome? {
  claim (result == :all_fed) == (@hungry_guests() == 0)
  claim (result == :out_of_pods) == (@hungry_guests() > 0 and @finished.size == @chart.pods)

  // A night is never won with a guest that hasn't eaten.
  claim if result == :all_fed {
    every animal in @chart.animals {
      not animal.is_guest() or @finished.any(dive => dive.ending == :eaten(animal))
    }
  }

  if @hungry_guests() == 0 { return :all_fed }
  if @pods == 0 and @under_way is none { return :out_of_pods }
  none
}

pub fn Voyage.refusal(self, plan: Plan) -> Refusal? {
  if @under_way is not none { return :pod_in_the_water }
  if @outcome() is not none { return :night_is_over }
  if plan.pod.ballast > @ballast { return :short_of_ballast }
  if (plan.throw.splash - @chart.boat).abs() > throwing_range { return :out_of_range }
  none
}

pub fn Voyage.throw(edit self, plan: Plan) {
  claim succeeds
    == (old @under_way is none
      and old @pods > 0
      and old @hungry_guests() > 0
      and plan.pod.ballast <= old @ballast
      and (plan.throw.splash - @chart.boat).abs() <= throwing_range)
  claim if fails { identical(self, old self) }
  claim if succeeds {
    @pods == old @pods - 1 and @ballast == old @ballast - plan.pod.ballast
  }

  claim if succeeds {
    @under_way == Dive(@chart.sea, @waiting, plan.pod, plan.throw)
  }

  claim @waiting == old @waiting and identical(@chart, old @chart)
  claim @finished == old @finished

  if @refusal(plan) is some(reason) { fail reason }
  @under_way = Dive(@chart.sea, @waiting, plan.pod, plan.throw)
  @pods -= 1
  @ballast -= plan.pod.ballast
}

// Ends the dive that's under way, if there is one.
pub fn Voyage.land(edit self) {
  claim @under_way is none and @pods == old @pods and @ballast == old @ballast

  claim identical(@chart, old @chart)
  claim match old @under_way {
    some(dive) => @finished == old @finished + [dive]
    none => @finished == old @finished
  }

  // The guest that ate the pod stops waiting, and nobody else does.
  claim match old @under_way?.guest() {
    some(guest) => is_permutation(@waiting + [guest], old @waiting)
    none => @waiting == old @waiting
  }

  // The others keep their order, which settles ties.
  claim if old @under_way?.guest() is some(guest) {
    @waiting.filter(it => it != guest) == (old @waiting).filter(it => it != guest)
  }

  dive = @under_way.take() else return
  if dive.guest() is some(guest) {
    _ = @waiting.remove(@waiting.find(guest) else panic("only a waiting animal can eat"))
  }

  @finished.push(dive)
}

// The pods that fed no guest.
pub fn Voyage.wasted(self) -> Size {
  claim result == @finished.count(dive => dive.guest() is none)

  @finished.count(dive => not fed_a_guest(dive))
}

// What the skipper lacks to feed everyone, if anything.
pub fn Voyage.shortage(self) -> Shortage? {
  claim (result == :pods) == (@pods < hungry(self).size)
  claim (result is none) == can_feed_everyone(self)
  claim if result is some(:ballast(pieces)) { pieces == pieces_to_feed_everyone(self) }

  if @pods < @hungry_guests() { return :pods }
  needed = @waiting.sum(animal => planned_pieces(@chart, animal))
  if @ballast < needed { :ballast(needed) } else { none }
}

fn planned_pieces(chart: Chart, animal: Animal) -> Pieces {
  chart.plan_for(animal)?.pod.ballast else 0
}

spec fn hungry(voyage: Voyage) -> [Animal] { voyage.waiting.filter(animal => animal.is_guest()) }

spec fn pieces_to_feed_everyone(voyage: Voyage) -> Int {
  hungry(voyage).sum(guest => Int(voyage.chart.plan_for(guest)?.pod.ballast else 0))
}

spec fn can_feed_everyone(voyage: Voyage) -> Bool {
  voyage.pods >= hungry(voyage).size and voyage.ballast >= pieces_to_feed_everyone(voyage)
}

// The first hungry guest's plan, if a pod can be thrown and the stores will see everyone fed.
pub fn Voyage.advice(self) -> Plan? {
  claim if @under_way is none and @outcome() is none and can_feed_everyone(self) {
    result == @chart.plan_for(hungry(self)[0])
  } else {
    result is none
  }

  if @under_way is not none or @shortage() is not none { return none }
  @chart.plan_for(try @waiting.first_where(animal => animal.is_guest()))
}

// Advice is a throw that can be made now, and that feeds the first hungry guest.
pub proof fn advice_feeds_a_guest(voyage: Voyage, plan: Plan) {
  require voyage.chart.advice_works() and voyage.advice() == plan
  claim voyage.refusal(plan) is none
  claim Dive(voyage.chart.sea, voyage.waiting, plan.pod, plan.throw).guest() is some(diner)
    and voyage.chart.plan_for(diner) == plan

  guest = voyage.waiting.first_where(animal => animal.is_guest()) else return
  prove every animal in voyage.waiting { voyage.chart.animals.has(animal) }
  plan_feeds_its_guest(voyage.chart, voyage.waiting, guest)
  prove plan.pod.ballast == planned_pieces(voyage.chart, guest)
  prove planned_pieces(voyage.chart, guest)
    <= voyage.waiting.sum(animal => planned_pieces(voyage.chart, animal))
  prove voyage.hungry_guests() > 0
  prove voyage.outcome() is none
}

// Plays as someone would who throws just what the skipper advises, for as long as he does. The page
// never calls this. It's here for its claims.
pub fn Voyage.follow_advice(edit self) {
  require @chart.advice_works() and @advice() is not none
  claim succeeds and @outcome() == :all_fed and @wasted() == old @wasted()

  while @advice() is some(plan) {
    invariant identical(@chart, old @chart) and @wasted() == old @wasted()
    invariant @hungry_guests() == 0 or @advice() is not none

    proof advice_feeds_a_guest(self, plan)
    @throw(plan)
    spec earlier = @waiting
    @land()
    prove @hungry_guests() == earlier.count(animal => animal.is_guest()) - 1
    prove @waiting.sum(animal => planned_pieces(@chart, animal)) + plan.pod.ballast
      == earlier.sum(animal => planned_pieces(@chart, animal))
    prove @shortage() is none
    prove if @waiting.first_where(animal => animal.is_guest()) is some(next) {
      @chart.animals.has(next)
    }
  }
}
