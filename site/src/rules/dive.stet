// One pod's whole story, worked out at the throw. The page only plays it back.
import ./animal { Animal, first_meal, has_stayed }
import ./plunge { Loss, Plunge, Point, Throw, never_rises_from, plunge }
import ./pod { Pod }
import ./sea { Sea }

pub type Ending = eaten(Animal) | lost(Loss)

pub data Dive {
  pod: Pod,
  throw: Throw,
  path: List<Point> where it.size > 0,
  ending: Ending,
  // The tick at which the pod reached its point of no return, if it did.
  doomed_at: Int?,
} where 0 <= (doomed_at else 0) < path.size

pub fn Dive.new(sea: Sea, animals: [Animal], pod: Pod, throw: Throw) -> Dive {
  claim result.pod == pod and result.throw == throw
  spec uneaten = plunge(sea, pod, throw)
  claim result.path == uneaten.path[..result.path.size]
  claim if result.ending is :lost(loss) { result.path == uneaten.path and loss == uneaten.loss }

  // The pod is eaten at its last tick, by an animal that it had stayed beside, or not at all.
  claim if result.ending is :eaten(diner) {
    animals.has(diner) and has_stayed(result.path, diner, result.last_tick())
  }

  claim if result.ending is :eaten(diner) {
    animals.first_where(animal => has_stayed(result.path, animal, result.last_tick())) == diner
  }

  claim every animal in animals {
    every tick in 0..result.path.size {
      if has_stayed(result.path, animal, tick) {
        tick == result.last_tick() and result.ending is :eaten(_)
      }
    }
  }

  // The tick that's marked is the first at the point of no return, and the pod never rises again.
  claim match pod.point_of_no_return(sea) {
    none => result.doomed_at is none
    some(point) => never_rises_from(result.path, point)
      and result.doomed_at == result.path.find_where(at => at.depth() >= point)
  }

  claim if result.ending == :lost(:sank) { result.doomed_at is not none }

  Plunge { path: whole_path, loss } = plunge(sea, pod, throw)
  meal = first_meal(whole_path, animals)
  path = whole_path[..=(meal?.tick else whole_path.size - 1)]
  ending: Ending = if meal is some(eaten) { :eaten(eaten.diner) } else { :lost(loss) }
  doomed_at = match pod.point_of_no_return(sea) {
    some(point) => path.find_where(at => at.depth() >= point)
    none => none
  }

  Dive { pod, throw, path, ending, doomed_at }
}

// What the player is shown never contradicts the meal: no ring is full until the pod is eaten, the
// diner's is then, and a pod that's lost was never beside anyone for long enough.
pub proof fn rings_agree_with_the_meal(
  sea: Sea,
  animals: [Animal],
  pod: Pod,
  throw: Throw,
  animal: Animal,
  tick: Int,
) {
  require animals.has(animal)

  spec dive = Dive(sea, animals, pod, throw)
  claim if 0 <= tick < dive.last_tick() { animal.ring_share(dive.path[..=tick]) < 1.0 }
  claim if dive.ending == :eaten(animal) { animal.ring_share(dive.path) >= 1.0 }
  claim if dive.ending is :lost(_) { animal.longest_stay(dive.path) < animal.species.patience }
}

pub fn Dive.last_tick(self) -> Int { @path.size - 1 }

// The guest that the pod fed. It's none if the pod was lost or stolen.
pub fn Dive.guest(self) -> Animal? {
  claim match @ending {
    :eaten(diner) if diner.species != :humboldt_squid => result == diner
    else => result is none
  }

  if @ending is :eaten(diner) and diner.is_guest() { diner } else { none }
}
