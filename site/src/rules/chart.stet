// Everything that's fixed about one night's work.
import ./animal { Animal }
import ./dive { Dive }
import ./plunge { Throw }
import ./pod { Pod }
import ./sea { Across, Sea, sea_width }

// The crew can throw a pod this many meters to either side.
pub const throwing_range = 200

// The boat keeps far enough from the edges for every throw to land in view.
pub type Mooring = Int where throwing_range <= it <= sea_width - throwing_range

pub data Plan { pod: Pod, throw: Throw }

pub data Chart {
  title: Text,
  briefing: Text,
  sea: Sea,
  boat: Mooring,
  animals: List<Animal>,
  pods: Size,
  ballast: Size,
  // A way to feed each guest, in the order that they're listed.
  advice: List<Plan> = [],
}

pub fn Chart.guests(self) -> List<Animal> { @animals.filter(animal => animal.is_guest()) }

// A guest's own written plan. A thief has none.
pub fn Chart.plan_for(self, animal: Animal) -> Plan? {
  claim animal.is_guest() or result is none

  @advice.get(try @guests().find(animal))
}

// Whether every guest has a plan that's in range, and that feeds it whoever else is still hungry.
pub fn Chart.advice_works(self) -> Bool {
  @animals.all(animal => not animal.is_guest() or @has_good_plan(animal))
}

fn Chart.has_good_plan(self, guest: Animal) -> Bool {
  Plan { pod, throw } = @plan_for(guest) else return false

  // The guest goes last, where it would lose any tie.
  diners = @animals.filter(animal => animal != guest) + [guest]
  (throw.splash - @boat).abs() <= throwing_range and Dive(@sea, diners, pod, throw).guest() == guest
}

pub proof fn plan_feeds_its_guest(chart: Chart, waiting: [Animal], guest: Animal) {
  require chart.advice_works() and guest.is_guest() and waiting.has(guest)
  require every animal in waiting { chart.animals.has(animal) }
  claim chart.plan_for(guest) is some(plan)
    and (plan.throw.splash - chart.boat).abs() <= throwing_range
    and Dive(chart.sea, waiting, plan.pod, plan.throw).guest() == guest
}

// The place nearest to `x` that a throw can reach.
pub fn Chart.within_range(self, x: Int) -> Across {
  claim (result - @boat).abs() <= throwing_range
  claim if (x - @boat).abs() <= throwing_range { result == x }

  x.clamp(@boat - throwing_range, @boat + throwing_range)
}
