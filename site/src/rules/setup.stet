// Which throws of one load would feed a guest. There are 3,731 of them, which is too many to play.
import ./animal { Animal, has_stayed }
import ./chart { Mooring, throwing_range }
import ./dive { Dive }
import ./plunge { Force, Point, Throw, course, plunge_follows_its_course }
import ./pod { Pod }
import ./sea { Across, Sea, sea_width }

// The splash moves by this many meters, whether its slider sets it or a pointer does.
pub const splash_step = 10

// All that decides a dive, but for the throw.
pub data Setup { sea: Sea, boat: Mooring, waiting: List<Animal>, pod: Pod }

pub fn Setup.is_on_slider(self, splash: Int) -> Bool {
  claim result == ((splash - @boat).abs() <= 200 and (splash - @boat) % 10 == 0)

  (splash - @boat).abs() <= throwing_range and (splash - @boat) % splash_step == 0
}

// Whether the sliders allow this throw, and it would feed a guest.
pub spec fn Setup.feeds(self, splash: Across, force: Force) -> Bool {
  @is_on_slider(splash) and Dive(@sea, @waiting, @pod, Throw { splash, force }).guest() is not none
}

// The nearest splash to the throw's from which its force would feed a guest, and the left of two.
pub fn Setup.nearest_splash(self, throw: Throw) -> Across? {
  claim if result is some(nearest) { @feeds(nearest, throw.force) }
  claim every other: Across {
    if @feeds(other, throw.force) {
      result is some(nearest) and is_as_near(nearest, other, throw.splash)
    }
  }

  points = course(@sea, @pod, throw.force)
  for distance in 0..=sea_width {
    invariant every other: Across {
      if @feeds(other, throw.force) { (other - throw.splash).abs() >= distance }
    }

    (left, right) = (throw.splash - distance, throw.splash + distance)
    if @is_on_slider(left) and @would_feed(points, left, throw.force) { return left }
    if @is_on_slider(right) and @would_feed(points, right, throw.force) { return right }
  }

  none
}

// Whether `best` is nearer to `from` than `other` is, or else as near and no greater.
pub spec fn is_as_near(best: Int, other: Int, from: Int) -> Bool {
  (best - from).abs() < (other - from).abs()
    or ((best - from).abs() == (other - from).abs() and best <= other)
}

// The course rules out nearly every throw that would miss, and the real dive decides the rest.
fn Setup.would_feed(self, points: [Point], splash: Across, force: Force) -> Bool {
  proved require points == course(@sea, @pod, force) and @is_on_slider(splash)
  claim result == @feeds(splash, force)

  if not is_a_guest_first(points, splash, @waiting) {
    proof meal_is_on_the_course(self, points, splash, force)
    return false
  }

  Dive(@sea, @waiting, @pod, Throw { splash, force }).guest() is not none
}

proof fn meal_is_on_the_course(setup: Setup, points: [Point], splash: Across, force: Force) {
  require points == course(setup.sea, setup.pod, force)

  spec dive = Dive(setup.sea, setup.waiting, setup.pod, Throw { splash, force })
  claim if dive.guest() is some(guest) {
    setup.waiting.has(guest) and is_first(points, splash, setup.waiting, guest, dive.last_tick())
  }

  plunge_follows_its_course(setup.sea, setup.pod, Throw { splash, force })
  prove dive.path.size <= points.size
  prove every tick, point in dive.path { point == points[tick].from(splash) }
  prove every animal in setup.waiting {
    every tick in 0..dive.path.size {
      has_stayed(dive.path, animal, tick) == has_stayed_from(points, splash, animal, tick)
    }
  }
}

// Whether a guest would be ready to eat as soon as any animal was, if the sea had no sides.
fn is_a_guest_first(points: [Point], splash: Across, waiting: [Animal]) -> Bool {
  claim every guest in waiting {
    every tick in 0..points.size {
      if guest.is_guest() and is_first(points, splash, waiting, guest, tick) { result }
    }
  }

  var soonest = points.size, is_guest = false
  for done, animal in waiting {
    invariant soonest <= points.size
    invariant soonest == points.size
      or any it in waiting { has_stayed_from(points, splash, it, soonest) }
    invariant every it in waiting[..done] {
      every tick in 0..=soonest {
        if has_stayed_from(points, splash, it, tick) {
          tick == soonest and (is_guest or not it.is_guest())
        }
      }
    }

    tick = first_bite_from(points, splash, animal) else continue
    if tick < soonest or (tick == soonest and animal.is_guest()) {
      soonest = tick
      is_guest = animal.is_guest()
    }
  }

  is_guest
}

spec fn is_first(
  points: [Point],
  splash: Across,
  waiting: [Animal],
  diner: Animal,
  tick: Int,
) -> Bool {
  has_stayed_from(points, splash, diner, tick) and every other in waiting {
    every earlier in 0..tick { not has_stayed_from(points, splash, other, earlier) }
  }
}

spec fn has_stayed_from(points: [Point], splash: Across, animal: Animal, tick: Int) -> Bool {
  arrival = tick + 1 - animal.species.patience
  0 <= arrival
    and tick < points.size
    and every at in arrival..=tick { animal.is_beside(points[at].from(splash)) }
}

// What `Animal.first_bite` gives for a dive's path, but for a course that's moved to this splash. A
// hint can ask it thousands of times, so it looks back from the soonest that a stay could end, and
// skips most of the course.
fn first_bite_from(points: [Point], splash: Across, animal: Animal) -> Int? {
  claim if result is some(tick) { has_stayed_from(points, splash, animal, tick) }
  claim every tick in 0..(result else points.size) {
    not has_stayed_from(points, splash, animal, tick)
  }

  patience = animal.species.patience
  var arrival = 0
  while arrival + patience <= points.size {
    invariant arrival >= 0
    invariant every tick in 0..arrival + patience - 1 {
      not has_stayed_from(points, splash, animal, tick)
    }

    stay = points[arrival..arrival + patience]
    away = stay.find_last_where(point => not animal.is_beside(point.from(splash)))
      else return arrival + patience - 1
    arrival += away + 1
  }

  none
}
