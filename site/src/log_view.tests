import test_tabs { BrowserTab, css, wait }
import ./helpers {
  click_compass, click_on_card, load, log_numbers, open_night, pick_row, play, readings, report,
  sea_in_page, stars, throw_and_wait,
}

with test_tabs

const empty = "Each dive is logged here once it's over."

fn rows(tab: BrowserTab) -> List<Text> { tab.texts(css(".log tbody tr")) }

test "a row gives the load, the aim and what became of the pod, newest first" {
  set_time_limit(120s)
  tab = open_night(3)
  expect tab.is_visible(empty)
  for (splash, force) in [(0, 38), (0, 74), (0, 73), (-60, 73)] { play(tab, 2, 140, splash, force) }
  expect rows(tab) == [
    "4 2 140 ml 60 m left 73% Fed the barreleye",
    "3 2 140 ml by the boat 73% Dissolved",
    "2 2 140 ml by the boat 74% Sank for good",
    "1 2 140 ml by the boat 38% Floated back up",
  ]
}

test "a pod that's past recovery can still feed, and is logged as a meal" {
  tab = open_night(8)
  load(tab, 3, 85, 100, 10)
  expect tab.texts(css("#forecast")) == ["Settles at 647 m. No return from 686 m."]
  throw_and_wait(tab)
  expect report(tab) == "The oarfish ate it at 791 m." and stars(tab) == 3
  expect rows(tab) == ["1 3 85 ml 100 m right 10% Fed the oarfish"]
  pick_row(tab, 1)
  expect tab.texts(css("#moment")) == ["8.48 s, tick 509"]
}

test "a doomed pod that drifts out of sight is logged as sunk" {
  tab = open_night(4)
  play(tab, 3, 45, 0, 10)
  expect report(tab)
    == "Its air was squeezed past recovery at 758 m, 4.1 s after the splash. "
      + "It was beside the anglerfish for 0.3 s of the 2.0 s needed. "
      + "No throw of this load would have fed a guest."
  expect rows(tab) == ["1 3 45 ml by the boat 10% Sank for good"]
  pick_row(tab, 1)
  expect tab.texts(css("#moment")) == ["22.47 s, tick 1,348"] and readings(tab)[0] == "931 m"
}

test "the log has the latest twelve dives that finished, until the boat sails" {
  set_time_limit(120s)
  tab = open_night(1)
  for _ in 0..13 {
    if tab.is_visible("Try again") { click_on_card(tab, "Try again") }
    play(tab, 0, 80, 0, 30)
  }

  thirteen = rows(tab)
  expect log_numbers(tab) == "13 12 11 10 9 8 7 6 5 4 3 2"
  load(tab, 2, 80, 0, 30)
  tab.click("Throw the pod")
  wait(1s)
  expect rows(tab) == thirteen
  tab.click("Start over")
  wait(5s)
  expect rows(tab) == thirteen
  throw_and_wait(tab)
  expect stars(tab) == 3
  expect log_numbers(tab) == "14 13 12 11 10 9 8 7 6 5 4 3"
  tab.click("Night 2")
  tab.click("Night 1")
  expect tab.is_visible(empty) and log_numbers(tab) == ""
}

test "a reload empties the log, and so does a new sea, but not the compass in open water" {
  tab = open_night(1)
  click_compass(tab)
  play(tab, 0, 400, 0, 10)
  click_compass(tab)
  expect log_numbers(tab) == "1"
  if each(false, true) { tab.reload() } else { tab.click("Find a new sea") }
  expect tab.is_visible(empty)
  play(tab, 0, 400, 0, 10)
  expect log_numbers(tab) == "1"
}

test "in any window, the log covers neither picture, and its rows move nothing" {
  set_time_limit(240s)
  (width, height) = each((320, 640), (390, 800), (844, 390), (961, 600), (1366, 768))
  tab = open_night(5)
  tab.resize(width, height)
  at_first = sea_in_page(tab)
  play(tab, 2, 65, -200, 30)
  for _ in 0..5 {
    if tab.is_visible("Try again") { click_on_card(tab, "Try again") }
    play(tab, 0, 400, 200, 100)
  }

  expect sea_in_page(tab) == at_first
  log = tab.bounding_box(css(".log"))
  expect tab.bounding_boxes(css("#sea, #trace, .report, .bench")).all(box => not box.overlaps(log))
  expect not tab.overflows_horizontally(css(".data-table"))
  expect not tab.overflows_horizontally(css("html"))
}
