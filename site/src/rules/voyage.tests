import ./plunge { Throw }
import ./pod { Pod }
import ./samples { balanced, two_layers }

const near = Animal { species: :lanternfish, x: 700, depth: 240 }
const far = Animal { species: :hatchetfish, x: 450, depth: 240 }
const good = Plan { pod: balanced, throw: Throw { splash: 800, force: 40 } }
const too_hard = Plan { pod: balanced, throw: Throw { splash: 800, force: 70 } }

fn set_out(animals: List<Animal>, pods: Size, ballast: Size) -> Voyage {
  Voyage(Chart { title: "", briefing: "", sea: two_layers(), boat: 700, animals, pods, ballast })
}

fn send(edit voyage: Voyage, plan: Plan) {
  voyage.throw(plan)
  voyage.land()
}

test "a pod feeds one guest, and the next drifts past it to another" {
  var voyage = set_out([far, near], 3, 9)
  voyage.throw(good)
  expect (voyage.pods, voyage.ballast, voyage.waiting) == (2, 6, [far, near])
  voyage.land()
  expect voyage.waiting == [far] and voyage.outcome() is none
  send(edit voyage, good)
  expect voyage.outcome() == :all_fed and voyage.wasted() == 0
  expect voyage.throw(good) fails Refusal.night_is_over
}

test "two guests in one place need a pod each" {
  var voyage = set_out([near, near], 3, 9)
  send(edit voyage, good)
  expect voyage.waiting == [near]
}

test "a thief is never full" {
  squid = Animal { ..near, species: :humboldt_squid }
  var voyage = set_out([squid, far], 2, 9)
  send(edit voyage, good)
  send(edit voyage, good)
  expect voyage.waiting == [squid, far] and voyage.wasted() == 2
  expect voyage.outcome() == :out_of_pods
}

test "the night isn't over while the last pod is in the water" {
  var voyage = set_out([near], 1, 9)
  voyage.throw(good)
  expect voyage.outcome() is none
  expect voyage.throw(good) fails Refusal.pod_in_the_water
  voyage.land()
  expect voyage.outcome() == :all_fed
}

test "ballast that sinks is gone" {
  var voyage = set_out([near], 3, 5)
  send(edit voyage, too_hard)
  expect voyage.throw(good) fails Refusal.short_of_ballast
  send(edit voyage, Plan { ..good, pod: Pod { ballast: 2, air: 100 } })
  expect voyage.ballast == 0 and voyage.outcome() == :all_fed and voyage.wasted() == 1
}

test "a throw can't go further than the crew's range" {
  var voyage = set_out([near], 3, 9)
  expect voyage.throw(Plan {
    ..good,
    throw: Throw { splash: 901, force: 40 },
  }) fails Refusal.out_of_range

  expect voyage.chart.within_range(901) == 900 and voyage.chart.within_range(-5) == 500
}
