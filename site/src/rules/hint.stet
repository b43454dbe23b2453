// What to try after a miss.
import ./plunge { Force, Throw, least_force, most_force }
import ./sea { Across }
import ./setup { Setup, is_as_near, splash_step }

pub type Hint = further_left | further_right | softer | harder | no_throw

spec fn is_good_force(setup: Setup, force: Force) -> Bool {
  any splash: Across { setup.feeds(splash, force) }
}

spec fn is_nearest_splash(setup: Setup, miss: Throw, splash: Across) -> Bool {
  setup.feeds(splash, miss.force) and every other: Across {
    if setup.feeds(other, miss.force) { is_as_near(splash, other, miss.splash) }
  }
}

spec fn is_nearest_force(setup: Setup, miss: Throw, force: Force) -> Bool {
  is_good_force(setup, force) and every other: Force {
    if is_good_force(setup, other) { is_as_near(force, other, miss.force) }
  }
}

// Just one hint is right for a miss. A force that's good itself is its own nearest, so a hint about
// the splash comes first.
pub spec fn is_right(hint: Hint, setup: Setup, miss: Throw) -> Bool {
  match hint {
    :further_left => any it: Across { it < miss.splash and is_nearest_splash(setup, miss, it) }
    :further_right => any it: Across { it > miss.splash and is_nearest_splash(setup, miss, it) }
    :softer => any it: Force { it < miss.force and is_nearest_force(setup, miss, it) }
    :harder => any it: Force { it > miss.force and is_nearest_force(setup, miss, it) }
    :no_throw => every force: Force { not is_good_force(setup, force) }
  }
}

// A hint that's being worked out, a little at a time.
pub type Search {
  pub readonly setup: Setup,
  pub readonly miss: Throw,
  // How many points of force to either side the next step will try.
  reach: Size = 0,
  pub readonly hint: Hint? = none,
}
  claim not @setup.feeds(@miss.splash, @miss.force)
  claim if @hint is some(hint) { is_right(hint, @setup, @miss) }
  claim every force: Force {
    if is_good_force(@setup, force) { (force - @miss.force).abs() >= @reach }
  }
  claim @reach <= most_force - least_force
  claim every method { @setup == old @setup and @miss == old @miss }

pub fn Search.new(take setup: Setup, miss: Throw) -> Search {
  proved require not setup.feeds(miss.splash, miss.force)
  claim result.setup == old setup and result.miss == miss

  Search { setup, miss }
}

// Tries the two nearest forces that haven't been tried.
pub fn Search.step(edit self) {
  claim @hint is not none or @reach == old @reach + 1

  if @hint is not none { return }
  if @reach == 0 {
    if @setup.nearest_splash(@miss) is some(splash) {
      @hint = if splash < @miss.splash { :further_left } else { :further_right }
    }
  } else if is_good(@setup, @miss.force - @reach) {
    @hint = :softer
  } else if is_good(@setup, @miss.force + @reach) {
    @hint = :harder
  } else if @reach == most_force - least_force {
    @hint = :no_throw
  }

  if @hint is none { @reach += 1 }
}

fn is_good(setup: Setup, points: Int) -> Bool {
  claim result == (Force.of(points) is some(force) and is_good_force(setup, force))

  force = Force.of(points) else return false
  setup.nearest_splash(Throw { splash: setup.boat, force }) is not none
}

pub fn Search.finish(edit self) -> Hint {
  claim is_right(result, @setup, @miss)

  loop {
    if @hint is some(hint) { return hint }
    @step()
  }
}

// Plays as someone would who keeps the load, and moves a slider one step after each hint. It gives
// the throw that feeds a guest. The page never calls this. It's here for its claims.
pub fn follow_hints(setup: Setup, first: Throw) -> Throw? {
  require setup.is_on_slider(first.splash)
  claim if result is some(last) { setup.feeds(last.splash, last.force) }
  claim every splash: Across {
    every force: Force {
      if setup.feeds(splash, force) { result is not none }
    }
  }

  // It takes at most 90 steps of force, and then 40 of splash.
  var throw = first
  for steps_taken in 0..=130 {
    spec left = 130 - steps_taken

    invariant setup.is_on_slider(throw.splash)
    invariant is_right(:no_throw, setup, throw) or is_within(setup, throw, left)

    if setup.nearest_splash(throw) == throw.splash { return throw }
    var search = Search(setup, throw)
    match search.finish() {
      :further_left => throw.splash -= splash_step
      :further_right => throw.splash += splash_step
      :softer => throw.force -= 1
      :harder => throw.force += 1
      :no_throw => return none
    }
  }

  none
}

spec fn is_within(setup: Setup, throw: Throw, steps: Int) -> Bool {
  (any splash: Across {
    setup.feeds(splash, throw.force) and (splash - throw.splash).abs() <= 10 * steps
  })
    or any force: Force {
      is_good_force(setup, force) and (force - throw.force).abs() + 40 <= steps
    }
}
