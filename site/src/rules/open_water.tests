import ./voyage { Voyage }

test "any sea can be won without waste, by throws that the sliders can make" (seed: Int) {
  set_time_limit(120s)
  var voyage = Voyage(chart(seed))
  expect voyage.hungry_guests() == 3
  while voyage.advice() is some(plan) {
    expect plan.pod.air % 5 == 0 and (plan.throw.splash - voyage.chart.boat) % 10 == 0
    voyage.throw(plan)
    voyage.land()
  }

  expect voyage.outcome() == :all_fed and voyage.wasted() == 0
}

test "seas differ, and some of them have a thief" {
  charts = List.filled_by(12, seed => chart(seed))
  expect charts[0].sea != charts[1].sea and charts[0] == chart(0)
  expect charts.any(it => it.animals.size == 3) and charts.any(it => it.animals.size == 4)
}
