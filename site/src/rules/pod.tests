import ./samples { three_layers, two_layers }

test "air is halved at 300 meters, and quartered at 900" {
  pod = Pod { ballast: 0, air: 200 }
  expect pod.squeezed_air(300) == 100_000 and pod.squeezed_air(900) == 50_000
}

test "lift is the displaced water less the weight" {
  // The pod weighs 950 + 3 × 80 = 1,190 g.
  pod = Pod { ballast: 3, air: 200 }
  expect pod.lift(two_layers(), 0) == 34_000    // 1.2 liters at 1,020 g is 1,224 g.
  expect pod.lift(two_layers(), 300) == -2_000  // 1.1 liters at 1,080 g is 1,188 g.
}

// This pod needs 27.78 ml of air to float in the lower layer. Volumes are rounded down, so it sinks
// at the very depth where it has exactly that.
test "more air gives a shallower rest, and more room before the point of no return" {
  sea = two_layers()
  (less, more) = (Pod { ballast: 2, air: 80 }, Pod { ballast: 2, air: 100 })
  expect less.resting_depths(sea) == [260] and less.point_of_no_return(sea) == 564
  expect more.resting_depths(sea) == [243] and more.point_of_no_return(sea) == 780
}

test "a pod may suit two depths" {
  expect Pod { ballast: 3, air: 220 }.resting_depths(three_layers()) == [248, 452]
}

test "a pod with no ballast can rise from anywhere, and one with too much is lost at once" {
  sea = two_layers()
  (light, heavy) = (Pod { ballast: 0, air: 0 }, Pod { ballast: 2, air: 0 })
  expect light.resting_depths(sea) == [] and light.point_of_no_return(sea) is none
  expect heavy.resting_depths(sea) == [] and heavy.point_of_no_return(sea) == 0
}
