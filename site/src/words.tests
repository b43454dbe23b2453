import ./rules/chart { Plan }
import ./rules/nights { nights }
import ./rules/plunge { Point, Throw }
import ./rules/pod { Pod }
import ./rules/sea { Depth }

fn report_of(night: Int, ballast: Int, air: Int, splash: Int, force: Int) -> Text {
  var voyage = Voyage(nights[night - 1])
  voyage.throw(Plan { pod: Pod { ballast, air }, throw: Throw { splash, force } })
  voyage.land()
  ending(voyage.finished[0], voyage.chart.sea, voyage.waiting)
}

test "each way for a dive to end has its own report" {
  expect report_of(1, 2, 80, 400, 30) == "The lanternfish ate it at 292 m."
  expect report_of(5, 2, 65, 250, 30) == "The Humboldt squid stole it at 279 m."
  expect report_of(1, 5, 0, 400, 30) == "It was too heavy for any of this water, and sank for good."
  expect report_of(5, 2, 0, 450, 100).starts_with("The current carried it out of sight at ")
  expect report_of(2, 2, 80, 640, 30) == "It dissolved at 229 m, uneaten."
}

fn fate_of(night: Int, ballast: Int, air: Int, splash: Int, force: Int) -> Text {
  chart = nights[night - 1]
  fate(Dive(chart.sea, chart.animals, Pod { ballast, air }, Throw { splash, force }))
}

test "each way for a dive to end has its own words in the log" {
  expect fate_of(1, 2, 80, 400, 30) == "Fed the lanternfish"
  expect fate_of(5, 2, 65, 250, 30) == "Stolen by the Humboldt squid"
  expect fate_of(1, 5, 0, 400, 30) == "Sank for good"
  expect fate_of(1, 0, 80, 400, 30) == "Floated back up"
  expect fate_of(5, 2, 0, 450, 100) == "Swept out of sight"
  expect fate_of(2, 2, 80, 640, 30) == "Dissolved"
}

test "a near miss says how near it was" {
  expect report_of(6, 2, 10, 600, 58)
    .ends_with("It was beside the gulper eel for 1.1 s of the 1.5 s needed.")
}

test "a graze isn't said to have taken no time" {
  // These are in the ring for 4 ticks and for 6.
  expect report_of(1, 5, 0, 550, 100)
    .ends_with(" It was beside the lanternfish for less than 0.1 s of the 2.0 s needed.")
  expect report_of(1, 5, 0, 560, 50)
    .ends_with(" It was beside the lanternfish for 0.1 s of the 2.0 s needed.")
}

// The seventh night, once its lanternfish has eaten. A barreleye, a vampire squid and a thief wait.
fn after_one_meal() -> Voyage {
  var voyage = Voyage(nights[6])
  voyage.throw(nights[6].advice[0])
  voyage.land()
  voyage
}

fn beside(animal: Animal, ticks: Size) -> List<Point> {
  List.filled(ticks, Point { x: animal.x * 1000, y: animal.depth * 1000 })
}

test "a near miss is the longest with a hungry guest, and never reads as long enough" {
  [fed, barreleye, vampire, thief] = nights[6].animals else panic("there are four animals")
  path = beside(fed, 300) + beside(barreleye, 30) + beside(vampire, 179) + beside(barreleye, 20)
  Plan { pod, throw } = nights[6].advice[0]
  dive = Dive { pod, throw, path, ending: :lost(:dissolved), doomed_at: none }
  expect near_miss(dive, after_one_meal().waiting)
    == " It was beside the vampire squid for 2.9 s of the 3.0 s needed."
  expect near_miss(Dive { ..dive, path: beside(thief, 80) }, after_one_meal().waiting) == ""
}

test "every stay is given in whole tenths, and no time in a report reads as none" {
  ticks = each(1..180)
  Plan { pod, throw } = nights[6].advice[0]
  path = beside(nights[6].animals[2], ticks)
  dive = Dive { pod, throw, path, ending: :lost(:dissolved), doomed_at: none }
  stay = if ticks < 6 { "less than 0.1" } else { "{ticks / 60}.{ticks % 60 / 6}" }
  expect near_miss(dive, after_one_meal().waiting).ends_with(" for {stay} s of the 3.0 s needed.")
  expect not doom(14, ticks).contains(" 0.0 s")
}

test "a point of no return that's passed at once isn't said to be passed at the splash" {
  expect report_of(3, 2, 80, 380, 100)
    == "Its air was squeezed past recovery at 14 m, less than 0.1 s after the splash."
}

test "a guest that has eaten isn't said to wait, and a thief isn't said to go hungry" {
  voyage = after_one_meal()
  expect still_hungry(voyage) == "The barreleye and the vampire squid went hungry."
  expect describe(nights[6], nights[6].animals).contains("lanternfish")
    and not describe(nights[6], voyage.waiting).contains("lanternfish")
  expect describe(nights[6], voyage.waiting)
    .ends_with("The Humboldt squid waits at 435 m, 80 m left.")
}

test "any throw on any night gets a report" (pod: Pod, splash: Int, force: u8) {
  night = each(1..=8)
  within_range = nights[night - 1].within_range(splash.floor_mod(1200))
  expect report_of(night, pod.ballast, pod.air, within_range, 10 + force % 91).ends_with(".")
}

expect thousandths(1_109_950) == "1,110.0" and thousandths(32_349) == "32.3"

fn forecast_of(resting_depths: List<Depth>, no_return: Depth?) -> Forecast {
  Forecast { pod: Pod { ballast: 2, air: 20 }, resting_depths, no_return }
}

test "every depth that suits a pod is named, from the top down" {
  expect where_it_rests(forecast_of([279], none)) == "Settles at 279 m."
  expect where_it_rests(forecast_of([279, 462], 900)) == "Settles at 279 m or 462 m."
  expect where_it_rests(forecast_of([90, 279, 462], none)) == "Settles at 90 m or 279 m or 462 m."
}

expect too_few_pieces(1, 0) == "That pod took 1 piece, and you have 0."
