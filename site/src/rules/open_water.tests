import ./voyage { Voyage }

test "any sea can be won without waste, by throws that the sliders can make" (seed: Int) {
  set_time_limit(120s)
  var voyage = Voyage(chart(seed))
  expect voyage.hungry_guests() == 3
  while voyage.advice() is some(plan) {
    expect plan.pod.air % 5 == 0 and (plan.throw.splash - voyage.chart.boat) % 10 == 0
    voyage.throw(plan)
    voyage.land()
  }

  expect voyage.outcome() == :all_fed and voyage.wasted() == 0
}

test "seas differ, and some of them have a thief" {
  charts = List.filled_by(12, seed => chart(seed))
  expect charts[0].sea != charts[1].sea and charts[0] == chart(0)
  expect charts.any(it => it.animals.size == 3) and charts.any(it => it.animals.size == 4)
}

// The browser keeps a sea as its seed, so a change that fails this would replace players' seas.
test "a seed makes the same sea that it always has" {
  made = chart(7)
  expect made.sea.layers.map(it => (Int(it.top), Int(it.density), Int(it.current)))
    == [(0, 1039, 30), (250, 1109, 11), (410, 1153, -23), (640, 1221, -21)]
  expect made.animals == [
    Animal { species: :gulper_eel, x: 410, depth: 667 },
    Animal { species: :hatchetfish, x: 413, depth: 443 },
    Animal { species: :lanternfish, x: 295, depth: 294 },
    Animal { species: :humboldt_squid, x: 650, depth: 667 },
  ]
  expect (made.boat, made.pods, made.ballast) == (420, 5, 15)
}
