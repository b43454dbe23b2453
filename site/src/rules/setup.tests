import ./nights { nights }
import ./open_water
import ./samples { setup_on }
import ./sea { Layer }

// Plays every splash that the slider has, from left to right.
fn by_playing(setup: Setup, throw: Throw) -> Int? {
  List
    .filled_by(41, step => setup.boat - 200 + 10 * step)
    .filter(splash => {
      dive = Dive(setup.sea, setup.waiting, setup.pod, Throw { splash, force: throw.force })
      dive.ending is :eaten(diner) and diner.species != :humboldt_squid
    })
    .min_by(splash => (splash - throw.splash).abs())
}

test "the nearest splash is the one that playing them all finds" {
  set_time_limit(120s)
  chart = each(nights[each(0..8)], open_water.chart(7))
  for plan in chart.advice {
    setup = setup_on(chart, plan.pod)
    for (offset, force) in [(-200, plan.throw.force), (200, plan.throw.force), (0, 10), (70, 100)] {
      throw = Throw { splash: chart.boat + offset, force }
      expect setup.nearest_splash(throw).map(it => Int(it)) == by_playing(setup, throw)
    }
  }
}

test "of two splashes that are as near, the left is taken" {
  setup = setup_on(nights[6], Pod { ballast: 2, air: 60 })
  expect setup.nearest_splash(Throw { splash: 530, force: 82 }) == 500
  expect setup.nearest_splash(Throw { splash: 540, force: 82 }) == 560
}

test "a pod that would only come back to a guest from out of sight doesn't feed it" {
  // The upper layer carries this pod some way left, and the lower one brings it back.
  sea = Sea {
    layers: [
      Layer { top: 0, density: 1090, current: -60 },
      Layer { top: 400, density: 1120, current: 20 },
    ],
  }

  guest = Animal { species: :gulper_eel, x: 150, depth: 450 }
  setup = Setup { sea, boat: 200, waiting: [guest], pod: Pod { ballast: 2, air: 0 } }
  throw = Throw { splash: 0, force: 10 }
  expect is_a_guest_first(course(sea, setup.pod, 10), 100, [guest])
  expect Dive(sea, [guest], setup.pod, Throw { splash: 100, force: 10 }).ending
    == :lost(:swept_away)
  expect setup.nearest_splash(throw).map(it => Int(it)) == by_playing(setup, throw)
}

test "a guest and a thief that are ready together go by their order" {
  chart = nights[5]
  eel = chart.animals[0]
  squid = Animal { ..eel, species: :humboldt_squid }
  setup = setup_on(chart, chart.advice[0].pod)
  expect Setup { ..setup, waiting: [eel, squid] }.nearest_splash(chart.advice[0].throw) == 600
  expect Setup { ..setup, waiting: [squid, eel] }.nearest_splash(chart.advice[0].throw) is none
}
