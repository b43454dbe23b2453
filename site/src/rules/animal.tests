const lanternfish = Animal { species: :lanternfish, x: 500, depth: 300 }  // It waits 120 ticks.
const squid = Animal { species: :humboldt_squid, x: 600, depth: 300 }     // It waits 90.

fn hover(x: Across, depth: Depth, ticks: Size) -> List<Point> {
  List.filled(ticks, Point { x: x * per_meter, y: depth * per_meter })
}

fn reaches(x: Across, depth: Depth) -> Bool { lanternfish.is_beside(hover(x, depth, 1)[0]) }

test "an animal's reach is an ellipse, 90 meters to each side and 40 up or down" {
  expect reaches(410, 300) and reaches(590, 300) and reaches(500, 260) and reaches(500, 340)
  expect not reaches(409, 300) and not reaches(591, 300)
  expect not reaches(500, 259) and not reaches(500, 341)
  expect reaches(554, 332) and not reaches(555, 332)  // 0.6² + 0.8² = 1
}

test "a pod that stays one tick too few isn't eaten" {
  expect first_meal(hover(500, 300, 119), [lanternfish]) is none
  expect first_meal(hover(500, 300, 120), [lanternfish]) == Meal { diner: lanternfish, tick: 119 }
}

test "a pod that leaves and comes back has to start its stay again" {
  path = hover(500, 300, 100) + hover(500, 400, 1) + hover(500, 300, 130)
  expect first_meal(path, [lanternfish])?.tick == 220
  expect lanternfish.stay_so_far(path[..100]) == 100
  expect lanternfish.stay_so_far(path[..101]) == 0
  expect lanternfish.stay_so_far(path[..111]) == 10
  expect lanternfish.longest_stay(path[..111]) == 100
}

test "between two animals, the pod goes to the one whose wait ends first" {
  between = hover(550, 300, 200)
  expect first_meal(between, [lanternfish, squid]) == Meal { diner: squid, tick: 89 }
  expect first_meal(hover(450, 300, 31) + between, [squid, lanternfish])?.diner == lanternfish
}

test "a tie goes to the animal that's listed first" {
  path = hover(450, 300, 30) + hover(550, 300, 200)
  expect first_meal(path, [squid, lanternfish]) == Meal { diner: squid, tick: 119 }
  expect first_meal(path, [lanternfish, squid]) == Meal { diner: lanternfish, tick: 119 }
}

test "there's no meal without a path or without animals" {
  expect first_meal([], [squid]) is none and first_meal(hover(600, 300, 200), []) is none
}

fn milliseconds_to_eat(species: Species) -> Int {
  meal = first_meal(hover(500, 300, 600), [Animal { ..lanternfish, species }]) else panic("it eats")
  (meal.tick + 1) * 1000 / 60
}

// These are the waits that README.md gives.
test milliseconds_to_eat {
  :gulper_eel     => 1500
  :humboldt_squid => 1500
  :lanternfish    => 2000
  :anglerfish     => 2000
  :hatchetfish    => 2500
  :barreleye      => 2500
  :oarfish        => 2500
  :vampire_squid  => 3000
}
