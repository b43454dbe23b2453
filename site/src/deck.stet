// The pod that's being made ready, and its aim.
import ./game
import ./look_back
import ./rules/chart { Plan }
import ./rules/plunge { Force, Throw }
import ./rules/pod { Air, Pieces, Pod }

var wanted = first_plan()

// The pod only gets as much of the wanted ballast as is left aboard.
pub live pod = Pod { ..@wanted.pod, ballast: min(@wanted.pod.ballast, game.voyage.ballast) }
pub live throw = @wanted.throw
pub live plan = Plan { pod: @pod, throw: @throw }

// Restocking the boat can't put any ballast back on the pod but what the last one was thrown with.
tested claim @wanted.pod.ballast == @pod.ballast
  or @wanted.pod.ballast == game.dives.last()?.pod.ballast

pub live forecast = @pod.forecast(game.voyage.chart.sea)
pub live can_throw = game.voyage.refusal(@plan) is none

// What's on deck as the boat arrives anywhere.
pub fn first_plan() -> Plan {
  Plan {
    pod: Pod { ballast: 2, air: 80 },
    throw: Throw { splash: game.voyage.chart.boat, force: 30 },
  }
}

// Whatever sets the load or the aim ends looking back.
pub fn set(plan: Plan) {
  @wanted = plan
  look_back.end()
}

fn adjust(change: fn(edit Plan)) {
  var adjusted = copy @wanted
  change(edit adjusted)
  set(adjusted)
}

pub fn set_ballast(pieces: Pieces) { adjust(it => it.pod.ballast = pieces) }
pub fn set_air(air: Air) { adjust(it => it.pod.air = air) }

pub fn set_splash(x: Int) {
  adjust(it => it.throw.splash = game.voyage.chart.within_range(x))
}

pub fn set_force(force: Force) { adjust(it => it.throw.force = force) }

// Puts an earlier dive's load and aim on deck. Returns false if too little ballast is left.
pub fn load_again(plan: Plan) -> Bool {
  if plan.pod.ballast > game.voyage.ballast { return false }
  set(plan)
  true
}
