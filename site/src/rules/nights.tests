import ./dive { Dive }
import ./voyage { Voyage }

test "every night can be won without wasting a pod" {
  night = each(0..8)
  var voyage = Voyage(nights[night])
  for plan in nights[night].advice {
    voyage.throw(plan)
    voyage.land()
  }

  expect voyage.outcome() == :all_fed and voyage.wasted() == 0
}

test "on the third night, one pod floats, feeds or sinks by the force of the throw" {
  chart = nights[2]
  plan = chart.advice[0]
  endings = [25, 55, 85].map(
    force => Dive(chart.sea, chart.animals, plan.pod, Throw { ..plan.throw, force }).ending
  )
  expect endings == [:lost(:surfaced), :eaten(chart.animals[0]), :lost(:sank)]
}

test "on the fifth night, a gentle throw goes to the thief" {
  chart = nights[4]
  plan = chart.advice[0]
  dive = Dive(chart.sea, chart.animals, plan.pod, Throw { ..plan.throw, force: 30 })
  expect dive.ending == :eaten(chart.animals[1])
}

test "no pod can rest within reach of the gulper eel or the oarfish" {
  night = each(5, 7)
  chart = nights[night]
  for ballast in 0..=5 {
    for air in 0..=400 by 5 {
      rests = Pod { ballast, air }.resting_depths(chart.sea)
      expect rests.all(depth => (depth - chart.animals[0].depth).abs() > 40)
    }
  }
}

test "whichever guest is fed first, the skipper can advise on the rest" {
  chart = nights[each(3, 6)]
  for first in chart.advice {
    var voyage = Voyage(chart)
    var plan: Plan? = first
    while plan is some(next) {
      voyage.throw(next)
      voyage.land()
      plan = voyage.advice()
    }

    expect voyage.outcome() == :all_fed and voyage.wasted() == 0
  }
}

test "the skipper gives the first hungry guest's own plan, and counts only the hungry" {
  chart = nights[6]
  (fed, next, needed) = each((0, 1, 7), (1, 0, 6), (2, 0, 5))
  is_short = each(false, true)
  var voyage = Voyage(Chart { ..chart, ballast: if is_short { 8 } else { 9 } })
  voyage.throw(chart.advice[fed])
  voyage.land()
  if is_short {
    expect voyage.advice() is none and voyage.shortage() == :ballast(needed)
  } else {
    expect voyage.advice() == chart.advice[next] and voyage.shortage() is none
  }
}

test "whatever is aboard, the skipper advises just when following him will win" {
  chart = nights[each(0..8)]
  needed = chart.advice.sum(plan => Int(plan.pod.ballast))
  (spare_pods, spare_pieces) = (each(-1, 0, 1), each(-1, 0, 1))
  var voyage =
    Voyage(Chart { ..chart, pods: chart.advice.size + spare_pods, ballast: needed + spare_pieces })
  expect (voyage.advice() is not none) == (spare_pods >= 0 and spare_pieces >= 0)
  if voyage.advice() is none { return }
  voyage.follow_advice()
  expect voyage.outcome() == :all_fed
}

// Such a pod would stop anywhere in the layer, and not at the depth that's forecast.
test "no pod without air weighs exactly what a layer's water does" {
  grams = Pod { ballast: each(0..=5), air: 0 }.grams()
  expect nights.all(chart => chart.sea.layers.all(layer => layer.density != grams))
}
