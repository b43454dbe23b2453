import ./samples { balanced, three_layers, two_layers }
import ./sea { Current, Layer }

fn thrown(force: Force) -> Plunge { plunge(two_layers(), balanced, Throw { splash: 900, force }) }

fn depths(path: [Point]) -> List<Int> { path.map(point => Int(point.depth())) }

test "a pod overshoots, rebounds and settles at the depth that suits it" {
  dive = thrown(40)
  trace = depths(dive.path)
  deepest = trace.max() else 0
  turn = trace.find(deepest) else 0
  expect 300 < deepest < 406
  expect (trace[turn..].min() else 0) < 220
  expect dive.loss == :dissolved and trace[trace.size - 60..].all(depth => 238 <= depth <= 242)
}

test "an uneaten pod dissolves 25 seconds after the splash, at 60 ticks a second" {
  dive = thrown(40)
  expect dive.loss == :dissolved and dive.path.size - 1 == 1500
}

test "the same pod floats back from a soft throw, and sinks from a hard one" {
  expect thrown(15).loss == :surfaced
  expect thrown(70).loss == :sank
}

test "a settled pod drifts at the speed of its layer's current" {
  path = thrown(40).path
  last_second = path[path.size - 1].x - path[path.size - 61].x
  expect -20_000 <= last_second <= -19_900
}

test "a current can carry a pod out of view" {
  dive = plunge(two_layers(), balanced, Throw { splash: 100, force: 40 })
  expect dive.loss == :swept_away and dive.path[dive.path.size - 1].x < 0
}

test "a pod that hits the seabed with lift to spare comes back up" {
  layers: List<Layer> = [
    Layer { top: 0, density: 1000, current: 0 },
    Layer { top: 900, density: 1035, current: 0 },
  ]

  dive = plunge(Sea { layers }, Pod { ballast: 1, air: 0 }, Throw { splash: 600, force: 100 })
  expect depths(dive.path).has(1000) and dive.loss == :dissolved
  expect 966 <= dive.path[dive.path.size - 1].depth() <= 971
}

// This pod weighs 1,190 g, so it has one gram of lift in the lower layer.
test "a pod with barely any lift doesn't stick to the seabed" {
  layers: List<Layer> = [
    Layer { top: 0, density: 1031, current: 0 },
    Layer { top: 600, density: 1191, current: 0 },
  ]

  dive = plunge(Sea { layers }, Pod { ballast: 3, air: 0 }, Throw { splash: 600, force: 100 })
  expect depths(dive.path).count(depth => depth == 1000) == 1
  expect dive.path[dive.path.size - 1].depth() < 950
}

test "the force of the throw picks between two depths that suit a pod" {
  pod = Pod { ballast: 3, air: 240 }
  ends = [35, 60].map(force => {
    path = plunge(three_layers(), pod, Throw { splash: 500, force: Force.of(force) else 10 }).path
    Int(path[path.size - 1].depth())
  })

  expect 218 <= ends[0] <= 224 and 437 <= ends[1] <= 443
}

test "a harder throw never turns back sooner" (pod: Pod, soft: Force, hard: Force) {
  if soft > hard { return }
  harder = first_descent(pod, hard)
  if harder.turns_back { expect first_descent(pod, soft).depth <= harder.depth + 1 }
}

test "a pod that only just gets through its lift is still creeping down when it dissolves" {
  pod = Pod { ballast: 1, air: 15 }
  expect first_descent(pod, 15) == Descent { depth: 160, turns_back: false }
  expect first_descent(pod, 16) == Descent { depth: 182, turns_back: true }
}

data Descent { depth: Int, turns_back: Bool }

// How far the pod gets before it first stops going down, or its dive ends.
fn first_descent(pod: Pod, force: Force) -> Descent {
  path = plunge(three_layers(), pod, Throw { splash: 500, force }).path
  for tick in 1..path.size {
    if path[tick].y < path[tick - 1].y {
      return Descent { depth: path[tick - 1].depth(), turns_back: true }
    }
  }

  Descent { depth: path[path.size - 1].depth(), turns_back: false }
}

// The same physics in floating point, meters and seconds, for `three_layers` alone.
fn plain_depth_after(ticks: Int, pod: Pod, force: Force) -> F64 {
  grams = 950.0 + 80.0 * F64(pod.ballast)
  var depth = 0.0, speed = 10.0 * F64(force)
  for _ in 0..ticks {
    density = 1020.0
      + 50.0 * ((depth - 180.0) / 80.0).clamp(0.0, 1.0)
      + 60.0 * ((depth - 420.0) / 80.0).clamp(0.0, 1.0)
    liters = 1.0 + F64(pod.air) / 1000.0 * 300.0 / (300.0 + depth)
    speed /= 1.0 + (1.0 + speed.abs() / 455.0) / 86.0
    speed += 4200.0 * (grams - density * liters) / grams / 60.0
    depth += speed / 60.0
  }

  depth
}

// The rules look the water up by whole meters, and a pod that's nearly balanced makes much of that
// over a longer time.
test "a dive's first second agrees with plain physics" (pod: Pod, force: Force) {
  path = plunge(three_layers(), pod, Throw { splash: 600, force }).path
  ticks = min(path.size - 2, 60)
  expect (F64(path[ticks].y) / 1000.0).is_near(plain_depth_after(ticks, pod, force), 2.0)
}

// A sea of up to four layers, each some meters below the last and some grams denser.
type Gap = Int where 1 <= it <= 300
type Grams = Int where 1 <= it <= 75
type Steps = List<(Gap, Grams, Current)> where 1 <= it.size <= 4

fn stacked(steps: Steps) -> Sea {
  var layers = List<Layer>(), top = 0, density = 1000
  for (gap, grams, current) in steps {
    density += grams
    layers.push(Layer { top, density, current })
    top += gap
  }

  Sea { layers }
}

// The density and the current at a whole meter, found without the rules' own sums.
fn plain_water(sea: Sea, meter: Int) -> (F64, F64) {
  var above = sea.layers[0], here = sea.layers[0]
  for layer in sea.layers[1..] {
    if layer.top > meter { break }
    above = here
    here = layer
  }

  share = min(F64(meter - here.top) / 80.0, 1.0)
  (F64(above.density) + share * F64(here.density - above.density), F64(here.current))
}

// The model is told which whole meter the pod is in, so that a small difference isn't magnified by
// looking up other water. What's left is rounding, which can add this many meters at each tick:
// a millimeter of the move, and the rounding of the speed, which lasts for 20 ticks across and
// for 87 downward.
const rounding_across = 0.001 + 20.0 * 0.001 / 60.0
const rounding_down = 0.001 + 87.0 * 0.0025 / 60.0

fn expect_plain_physics(sea: Sea, pod: Pod, throw: Throw) {
  path = plunge(sea, pod, throw).path
  grams = 950.0 + 80.0 * F64(pod.ballast)
  var across = F64(throw.splash), depth = 0.0, drift = 0.0, speed = 10.0 * F64(throw.force)
  for tick in 1..path.size {
    meter = path[tick - 1].y / 1000
    (density, current) = plain_water(sea, meter)
    liters = 1.0 + F64(pod.air) / 1000.0 * 300.0 / (300.0 + F64(meter))
    speed = if meter == 1000 { 0.0 } else { speed / (1.0 + (1.0 + speed.abs() / 455.0) / 86.0) }
    speed += 4200.0 * (grams - density * liters) / grams / 60.0
    drift += (current - drift) / 20.0
    depth = (depth + speed / 60.0).clamp(0.0, 1000.0)
    across += drift / 60.0
    expect (F64(path[tick].x) / 1000.0).is_near(across, rounding_across * F64(tick))
    expect (F64(path[tick].y) / 1000.0).is_near(depth, rounding_down * F64(tick))
  }
}

test "a whole dive agrees with plain physics, down and across" (
  steps: Steps,
  pod: Pod,
  throw: Throw,
) {
  expect_plain_physics(stacked(steps), pod, throw)
}

// Most generated dives are short. These cross two currents, or come back from the seabed.
test "dives that last agree with plain physics too" {
  throw = Throw { splash: 600, force: each(35, 60, 100) }
  expect_plain_physics(three_layers(), balanced, throw)
  expect_plain_physics(
    stacked([(300, 20, 60), (300, 1, -60), (300, 1, 5), (1, 13, -5)]),
    Pod { ballast: 1, air: 0 },
    throw,
  )
}
