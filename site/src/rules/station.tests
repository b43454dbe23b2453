import ./plunge { Throw }
import ./pod { Pod }

// The first night has three pods, and its one plan feeds the lanternfish.
const good = nights[0].advice[0]

fn floater(force: Int) -> Plan {
  Plan { pod: Pod { ballast: 0, air: 400 }, throw: Throw { splash: 400, force } }
}

fn send(edit station: Station, plan: Plan) {
  station.throw(plan)
  station.land()
}

fn forces(station: Station) -> List<Int> { station.dives.map(dive => Int(dive.throw.force)) }

test "the last four dives are kept through starting over, but not one that's taken back" {
  var station = Station.on_night(0)
  for force in [11, 12, 13] { send(edit station, floater(force)) }
  expect station.throw(floater(99)) fails
  station.start_over()
  send(edit station, floater(14))
  expect forces(station) == [11, 12, 13, 14]
  station.throw(floater(15))
  expect forces(station) == [12, 13, 14, 15]
  station.start_over()
  expect forces(station) == [12, 13, 14] and station.voyage.pods == 3
}

test "the skipper charges only for advice that's given, and only once" {
  var station = Station.on_night(0)
  station.throw(floater(10))
  expect station.take_advice() is none and station.stars() == 3
  station.land()
  expect station.take_advice() == good and station.take_advice() == good
  expect station.stars() == 1
  station.start_over()
  expect station.stars() == 2
}

test "there's a win only once the last guest's pod has landed, and it goes on starting over" {
  var station = Station.on_night(3)
  send(edit station, nights[3].advice[0])
  station.throw(nights[3].advice[1])
  expect station.win() is none
  station.land()
  expect station.win() == Win { night: 3, stars: 3 }
  station.start_over()
  expect station.win() is none
}

fn numbers(station: Station) -> List<Int> { station.dive_log.entries.map(entry => entry.number) }

test "the log keeps twelve dives through starting over, and none that's taken back" {
  var station = Station.on_night(0)
  for force in 11..=23 {
    if station.voyage.pods == 0 { station.start_over() }
    send(edit station, floater(force))
  }

  expect numbers(station) == [13, 12, 11, 10, 9, 8, 7, 6, 5, 4, 3, 2]
  expect station.dive_log.entries.all(entry => entry.dive.throw.force == 10 + entry.number)
  earlier = station.dive_log
  station.throw(floater(99))
  expect station.dive_log == earlier
  station.start_over()
  station.land()
  expect station.dive_log == earlier
  send(edit station, good)
  expect numbers(station) == [14, 13, 12, 11, 10, 9, 8, 7, 6, 5, 4, 3]
  expect station.dive_log.entries[0].hint is none and station.dive_log.entry(2) is none
}

test "a hint is for those who were hungry then, however much of it was done before landing" {
  steps = each(0, 1, 40, 200)
  stolen = Plan { pod: Pod { ballast: 3, air: 95 }, throw: Throw { splash: 700, force: 40 } }
  var station = Station.on_night(6)
  for plan in [stolen, nights[6].advice[1], stolen] {
    station.throw(plan)
    station.work_on_hint(steps)
    station.land()
  }

  expect station.dive_log.entries.map(entry => entry.hint) == [:no_throw, none, :further_left]
  expect station.dive_log.entries.map(entry => entry.waiting.size) == [3, 4, 4]
}

test "a hint isn't worked out at the throw, but a step at a time, and a meal needs none" {
  var station = Station.on_night(0)
  station.throw(floater(10))
  station.work_on_hint(90)
  expect station.needs_hint() and station.dive_log.total == 0
  station.work_on_hint(1)
  expect not station.needs_hint() and station.dive_log.total == 0
  station.land()
  station.throw(good)
  expect not station.needs_hint()
}
