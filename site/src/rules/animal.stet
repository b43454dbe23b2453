// The animals, and which of them gets a pod.
import ./plunge { Point, per_meter }
import ./sea { Across, Depth }

// An animal reaches this many meters to each side, and this many up or down.
pub const reach_across = 90
pub const reach_down = 40

// `patience` is how many ticks in a row a pod has to stay within reach. A thief is never full.
pub table Species | title: Str       | patience: Int | is_thief: Bool {
  lanternfish     | "lanternfish"    | 120           | false
  hatchetfish     | "hatchetfish"    | 150           | false
  barreleye       | "barreleye"      | 150           | false
  anglerfish      | "anglerfish"     | 120           | false
  vampire_squid   | "vampire squid"  | 180           | false
  gulper_eel      | "gulper eel"     | 90            | false
  oarfish         | "oarfish"        | 150           | false
  humboldt_squid  | "Humboldt squid" | 90            | true
}

pub data Animal { species: Species, x: Across, depth: Depth }

pub fn Animal.is_guest(self) -> Bool { not @species.is_thief }

// Whether the point is inside the ellipse that the animal can reach.
pub fn Animal.is_beside(self, point: Point) -> Bool {
  // In whole meters, (across / 90)² + (down / 40)² is at most 1.
  spec dx = point.x / 1000 - @x
  spec dy = point.depth() - @depth
  claim result == (dx * dx * 40 * 40 + dy * dy * 90 * 90 <= 90 * 90 * 40 * 40)

  (across, down) = (point.x / per_meter - @x, point.depth() - @depth)
  if across.abs() > reach_across or down.abs() > reach_down { return false }
  (wide, tall) = (across * reach_down, down * reach_across)
  wide * wide + tall * tall <= (reach_across * reach_down).pow(2)
}

// Whether, at this tick, the pod has been beside the animal for long enough to be eaten.
pub spec fn has_stayed(path: [Point], animal: Animal, tick: Int) -> Bool {
  arrival = tick + 1 - animal.species.patience
  0 <= arrival and tick < path.size and every at in arrival..=tick { animal.is_beside(path[at]) }
}

// The tick at which the animal would eat the pod, if it had the sea to itself. This walks a dive's
// whole path. For hints, `first_bite_from` in setup.stet skips through a course instead.
fn Animal.first_bite(self, path: [Point]) -> Int? {
  claim if result is some(tick) { has_stayed(path, self, tick) }
  claim every tick in 0..(result else path.size) { not has_stayed(path, self, tick) }

  var stay = 0
  for tick, point in path {
    // `stay` is the length of the unbroken run beside the animal that ends just before this tick.
    invariant 0 <= stay < @species.patience and stay <= tick
    invariant every at in tick - stay..tick { @is_beside(path[at]) }
    invariant stay == tick or not @is_beside(path[tick - stay - 1])

    stay = if @is_beside(point) { stay + 1 } else { 0 }
    if stay == @species.patience { return tick }
  }

  none
}

pub data Meal { diner: Animal, tick: Int }

pub fn first_meal(path: [Point], animals: [Animal]) -> Meal? {
  claim if result is some(meal) {
    animals.has(meal.diner) and has_stayed(path, meal.diner, meal.tick)
  }

  // Nobody was ready any sooner, and if the pod goes uneaten then nobody was ever ready.
  claim every animal in animals {
    every tick in 0..(result?.tick else path.size) { not has_stayed(path, animal, tick) }
  }

  // If two animals are ready at the same tick, the one that's listed first wins.
  claim if result is some(meal) {
    animals.first_where(animal => has_stayed(path, animal, meal.tick)) == meal.diner
  }

  var first: Meal? = none
  for done, animal in animals {
    invariant if first is some(meal) {
      animals[..done].first_where(it => has_stayed(path, it, meal.tick)) == meal.diner
    }

    invariant every it in animals[..done] {
      every tick in 0..(first?.tick else path.size) { not has_stayed(path, it, tick) }
    }

    tick = animal.first_bite(path) else continue
    if tick < (first?.tick else path.size) {
      prove animals[..done + 1].find_where(it => has_stayed(path, it, tick)) == done
      first = Meal { diner: animal, tick }
    }
  }

  first
}

// The length of the unbroken run beside the animal that ends at this tick.
pub spec fn stay_at(path: [Point], animal: Animal, tick: Int) -> Int {
  require -1 <= tick < path.size
  claim 0 <= result <= tick + 1
  claim every at in tick + 1 - result..=tick { animal.is_beside(path[at]) }
  claim result == tick + 1 or not animal.is_beside(path[tick - result])

  if tick >= 0 and animal.is_beside(path[tick]) { stay_at(path, animal, tick - 1) + 1 } else { 0 }
}

// How many ticks in a row, ending with the path's last, the pod has been beside the animal.
pub fn Animal.stay_so_far(self, path: [Point]) -> Int {
  claim result == stay_at(path, self, path.size - 1)
  claim (result >= @species.patience) == has_stayed(path, self, path.size - 1)

  path.size - 1 - (path.find_last_where(point => not @is_beside(point)) else -1)
}

// How much of the animal's ring is filled at the end of the path, from 0 to 1.
pub fn Animal.ring_share(self, path: [Point]) -> F64 {
  claim (result >= 1.0) == has_stayed(path, self, path.size - 1)

  // It fills evenly over the animal's own wait.
  spec waited = min(stay_at(path, self, path.size - 1), @species.patience)
  claim (result * F64(@species.patience) - F64(waited)).abs() <= 1e-9

  F64(min(@stay_so_far(path), @species.patience)) / F64(@species.patience)
}

pub fn Animal.longest_stay(self, path: [Point]) -> Int {
  claim every tick in 0..path.size { stay_at(path, self, tick) <= result }
  claim result == 0 or any tick in 0..path.size { stay_at(path, self, tick) == result }
  claim (result >= @species.patience) == any tick in 0..path.size { has_stayed(path, self, tick) }

  var stay = 0, longest = 0
  for done, point in path {
    invariant stay == stay_at(path, self, done - 1)
    invariant every tick in 0..done { stay_at(path, self, tick) <= longest }
    invariant longest == 0 or any tick in 0..done { stay_at(path, self, tick) == longest }

    stay = if @is_beside(point) { stay + 1 } else { 0 }
    longest = max(longest, stay)
  }

  prove every tick in 0..path.size {
    has_stayed(path, self, tick) == (stay_at(path, self, tick) >= @species.patience)
  }

  longest
}
