import ./dive { Dive }
import ./nights { nights }
import ./open_water
import ./pod { Pod }
import ./samples { setup_on }

// `offset` is in meters to the right of the boat. It's none for a throw that feeds a guest.
fn hint_for(setup: Setup, offset: Int, force: Int) -> Hint? {
  throw = Throw { splash: setup.boat + offset, force }
  if Dive(setup.sea, setup.waiting, setup.pod, throw).guest() is not none { return none }
  var search = Search(setup, throw)
  search.finish()
}

test "on the third night, the hints close in on the barreleye" {
  setup = setup_on(nights[2], Pod { ballast: 2, air: 140 })
  expect hint_for(setup, 0, 38) == :harder and hint_for(setup, 0, 74) == :softer
  expect hint_for(setup, 0, 73) == :further_left and hint_for(setup, -60, 73) is none
}

test "a throw that the thief would steal doesn't count, and the furthest splash does" {
  setup = setup_on(nights[4], Pod { ballast: 2, air: 65 })
  expect hint_for(setup, 0, 30) == :harder and hint_for(setup, 0, 55) == :harder
  expect hint_for(setup, 190, 56) == :further_right and hint_for(setup, 200, 56) is none
}

test "a tie between splashes goes left" {
  setup = setup_on(nights[6], Pod { ballast: 2, air: 60 })
  expect hint_for(setup, -100, 82) is none and hint_for(setup, -40, 82) is none
  expect hint_for(setup, -70, 82) == :further_left and hint_for(setup, -60, 82) == :further_right
}

test "a tie between forces goes softer" {
  // This load can feed a guest at 21% and at 31%, but at no force between them.
  setup = setup_on(nights[3], Pod { ballast: 2, air: 105 })
  expect hint_for(setup, 0, 26) == :softer and hint_for(setup, 0, 27) == :harder
}

test "a guest that has eaten doesn't count" {
  setup = setup_on(nights[6], Pod { ballast: 3, air: 95 })
  expect hint_for(setup, 100, 40) == :further_left
  waiting = setup.waiting.filter(animal => animal.species != :barreleye)
  expect hint_for(Setup { ..setup, waiting }, 100, 40) == :no_throw
}

// Every throw that feeds a guest, as (offset, force), found by playing all that the sliders allow.
fn feeding_throws(setup: Setup) -> List<(Int, Int)> {
  var found = List<(Int, Int)>()
  for force in 10..=100 {
    for offset in -200..=200 by 10 {
      throw = Throw { splash: setup.boat + offset, force }
      ending = Dive(setup.sea, setup.waiting, setup.pod, throw).ending
      if ending is :eaten(diner) and diner.species != :humboldt_squid {
        found.push((offset, force))
      }
    }
  }

  found
}

// The rule in its own words. Of two that are as near, `min_by` takes the first.
fn plain_hint(feeding: [(Int, Int)], offset: Int, force: Int) -> Hint? {
  if feeding.has((offset, force)) { return none }
  if feeding.filter(it => it.1 == force).min_by(it => (it.0 - offset).abs()) is some(near) {
    return if near.0 < offset { :further_left } else { :further_right }
  }

  near = feeding.min_by(it => (it.1 - force).abs()) else return :no_throw
  if near.1 < force { :softer } else { :harder }
}

test "the hints are those that playing every throw gives, and following them feeds a guest" {
  set_time_limit(240s)
  chart = each(nights[each(2, 4, 5, 6, 7)], open_water.chart(7))
  setup = setup_on(chart, chart.advice[0].pod)
  feeding = feeding_throws(setup)
  for step in 0..=10 {
    (offset, force) = (-200 + step * 7 % 11 * 40, 10 + 9 * step)
    expect hint_for(setup, offset, force) == plain_hint(feeding, offset, force)
  }

  last = follow_hints(setup, Throw { splash: chart.boat + 200, force: 100 })
    else panic("the skipper's load can feed a guest")
  expect feeding.has((last.splash - chart.boat, Int(last.force)))
}
