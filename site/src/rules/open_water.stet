// Makes up a night from a seed. It throws pods at random and seats a guest wherever one lingers, so
// every night that it makes can be won.
import random { Rng }
import ./animal { Animal, Species }
import ./chart { Chart, Plan, throwing_range }
import ./plunge { Throw, least_force, most_force, per_meter, plunge, ticks_per_second }
import ./pod { Pod, most_air, most_pieces }
import ./sea { Layer, Sea, sea_width }

const guest_count = 3
const tries_per_sea = 150
const thief_chance = 0.65
const spare_pods = 2
const spare_ballast = 5

// Animals keep this many meters from the sides, where the legends are.
const margin = 220

pub fn chart(seed: Int) -> Chart {
  claim if result.advice_works() returns works { works }

  // A pod without air is never balanced all through a layer.
  claim every layer in result.sea.layers {
    every ballast in 0..=most_pieces { layer.density != Pod { ballast, air: 0 }.grams() }
  }

  var rng = random.new(seed)
  loop {
    var draft = empty_chart(edit rng)
    for _ in 0..tries_per_sea {
      try_guest(edit draft, edit rng)
      if draft.animals.size == guest_count { return stocked(with_thief(draft, edit rng)) }
    }
  }
}

fn pick(edit rng: Rng, low: Int, high: Int, step: Int = 1) -> Int {
  low + step * rng.below((high - low) / step + 1)
}

// Densities are odd and pods' weights are even, so that no pod is balanced all through a layer. It
// would stop anywhere in it, and not at the depth that's forecast.
fn empty_chart(edit rng: Rng) -> Chart {
  claim every layer in result.sea.layers { layer.density % 2 == 1 }
  claim result.animals.is_empty()

  var layers = List<Layer>(), top = 0, density = pick(edit rng, 1021, 1045, step: 2)
  var direction = if rng.chance(0.5) { 1 } else { -1 }
  for _ in 0..4 {
    layers.push(Layer { top, density, current: direction * pick(edit rng, 10, 34) })
    top += pick(edit rng, 150, 250, step: 10)
    density += pick(edit rng, 26, 70, step: 2)
    if rng.chance(0.8) { direction = -direction }
  }

  Chart {
    title: "Uncharted water",
    briefing: "No two of these seas are alike, but there's always a way to feed all three guests.",
    sea: Sea { layers },
    boat: pick(edit rng, 350, 850, step: 10),
    animals: [],
    pods: 0,
    ballast: 0,
  }
}

// The steps are the sliders', so that a player can make the same throw.
fn random_plan(boat: Int, edit rng: Rng) -> Plan {
  pod = Pod { ballast: pick(edit rng, 1, most_pieces), air: pick(edit rng, 0, most_air, step: 5) }
  splash = boat + pick(edit rng, -throwing_range, throwing_range, step: 10)
  Plan { pod, throw: Throw { splash, force: pick(edit rng, least_force, most_force) } }
}

fn try_guest(edit draft: Chart, edit rng: Rng) {
  claim identical(draft, old draft) or draft.advice_works()

  plan = random_plan(draft.boat, edit rng)
  path = plunge(draft.sea, plan.pod, plan.throw).path
  seat = path.get(pick(edit rng, 6, 11) * ticks_per_second) else return
  (x, depth) = (seat.x / per_meter, seat.depth())
  if not (margin <= x <= sea_width - margin and 100 <= depth <= 820) { return }
  if draft.animals.any(other => (other.depth - depth).abs() < 120) { return }

  species = rng.choice(found_at(depth).filter(kind => draft.animals.all(it => it.species != kind)))
    else return
  animals = draft.animals + [Animal { species, x, depth }]
  proposal = Chart { ..draft, animals, advice: draft.advice + [plan] }
  if proposal.advice_works() { draft = proposal }
}

fn found_at(depth: Int) -> List<Species> {
  if depth < 350 { return [:lanternfish, :hatchetfish] }
  if depth < 600 { return [:hatchetfish, :barreleye, :anglerfish, :gulper_eel] }
  [:anglerfish, :vampire_squid, :gulper_eel, :oarfish]
}

// In most seas a thief lurks upstream of a guest, but never where it would spoil the advice.
fn with_thief(take draft: Chart, edit rng: Rng) -> Chart {
  claim if old draft.advice_works() { result.advice_works() }

  if not rng.chance(thief_chance) { return draft }
  for guest in rng.sample(draft.animals, guest_count) {
    x = if draft.sea.current_at(guest.depth) > 0 { guest.x - 240 } else { guest.x + 240 }
    if not (margin <= x <= sea_width - margin) { continue }
    thief = Animal { species: :humboldt_squid, x, depth: guest.depth }
    proposal = Chart { ..draft, animals: draft.animals + [thief] }
    if proposal.advice_works() { return proposal }
  }

  draft
}

fn stocked(take draft: Chart) -> Chart {
  ballast = draft.advice.sum(plan => Int(plan.pod.ballast)) + spare_ballast
  Chart { ..draft, pods: guest_count + spare_pods, ballast }
}
