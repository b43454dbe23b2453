import ./plunge { Throw }
import ./pod { Pod }

// The first night has three pods, and its one plan feeds the lanternfish.
const good = nights[0].advice[0]

fn floater(force: Int) -> Plan {
  Plan { pod: Pod { ballast: 0, air: 400 }, throw: Throw { splash: 400, force } }
}

fn send(edit station: Station, plan: Plan) {
  station.throw(plan)
  station.land()
}

fn forces(station: Station) -> List<Int> { station.dives.map(dive => Int(dive.throw.force)) }

test "the last four dives are kept through starting over, but not one that's taken back" {
  var station = Station.on_night(0)
  for force in [11, 12, 13] { send(edit station, floater(force)) }
  expect station.throw(floater(99)) fails
  station.start_over()
  send(edit station, floater(14))
  expect forces(station) == [11, 12, 13, 14]
  station.throw(floater(15))
  expect forces(station) == [12, 13, 14, 15]
  station.start_over()
  expect forces(station) == [12, 13, 14] and station.voyage.pods == 3
}

test "the skipper charges only for advice that's given, and only once" {
  var station = Station.on_night(0)
  station.throw(floater(10))
  expect station.take_advice() is none and station.stars() == 3
  station.land()
  expect station.take_advice() == good and station.take_advice() == good
  expect station.stars() == 1
  station.start_over()
  expect station.stars() == 2
}

test "there's a win only once the last guest's pod has landed, and it goes on starting over" {
  var station = Station.on_night(3)
  send(edit station, nights[3].advice[0])
  station.throw(nights[3].advice[1])
  expect station.win() is none
  station.land()
  expect station.win() == Win { night: 3, stars: 3 }
  station.start_over()
  expect station.win() is none
}
