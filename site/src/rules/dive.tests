import ./samples { balanced, two_layers }

const lanternfish = Animal { species: :lanternfish, x: 500, depth: 240 }

fn thrown(animals: [Animal], force: Int) -> Dive {
  Dive(two_layers(), animals, balanced, Throw { splash: 800, force })
}

test "a dive ends where the pod is eaten" {
  dive = thrown([lanternfish], 40)
  expect dive.ending == :eaten(lanternfish) and dive.guest() == lanternfish
  expect lanternfish.stay_so_far(dive.path) == 120 and dive.doomed_at is none
}

test "a thief upstream gets the pod first" {
  squid = Animal { species: :humboldt_squid, x: 680, depth: 240 }
  dive = thrown([lanternfish, squid], 40)
  expect dive.ending == :eaten(squid) and dive.guest() is none
}

test "an animal at another depth lets the pod go by" {
  expect thrown([Animal { ..lanternfish, depth: 330 }], 40).ending == :lost(:dissolved)
}

test "a pod that sinks is marked where it passed its point of no return" {
  dive = thrown([lanternfish], 70)
  tick = dive.doomed_at else panic("the pod should be doomed")
  expect dive.ending == :lost(:sank)
  expect dive.path[tick - 1].depth() < 407 <= dive.path[tick].depth()
}
