// The night that's being played, and the pod that's being made ready on deck.
import ./rules/chart { Plan }
import ./rules/nights { nights }
import ./rules/plunge { Force, Throw }
import ./rules/pod { Air, Pieces, Pod }
import ./rules/voyage { Voyage }

const first_pod = Pod { ballast: 2, air: 80 }
const first_force = 30

pub var night = 0
pub var voyage = Voyage(nights[0])

var wanted = first_pod
pub var throw = Throw { splash: nights[0].boat, force: first_force }

// The pod only gets as much of the wanted ballast as is left aboard.
pub live pod = Pod { ..@wanted, ballast: min(@wanted.ballast, @voyage.ballast) }
pub live forecast = @pod.forecast(@voyage.chart.sea)

pub fn set_ballast(pieces: Pieces) { @wanted.ballast = pieces }
pub fn set_air(air: Air) { @wanted.air = air }

pub fn sail_to(night: Int) {
  if night == @night { return }
  @night = night
  @voyage = Voyage(nights[night])
  @wanted = first_pod
  @throw = Throw { splash: @voyage.chart.boat, force: first_force }
}
