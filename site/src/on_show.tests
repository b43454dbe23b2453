// What the two pictures show while a logged dive is looked back at.
import test_tabs { BrowserTab, TestColor, css, wait }
import ./helpers {
  click_on_card, is_looking_back, load, open_night, pick_row, play, readings, reddest_along, sea,
  sea_color, stars, stores, trace_color,
}
import ./rules/nights { nights }
import ./rules/plunge { Throw }
import ./rules/pod { Pod }

with test_tabs

fn slide_to(tab: BrowserTab, tick: Int) {
  tab.type("Time", "{tick}")
  wait(400ms)
}

fn is_cross(color: TestColor) -> Bool { (color.r, color.g, color.b) == (255, 107, 102) }

test "both pictures get their cross at the tick that the pod was lost" {
  chart = nights[6]
  throw = Throw { splash: chart.boat, force: 100 }
  path = Dive(chart.sea, chart.animals, Pod { ballast: 4, air: 85 }, throw).path
  (across, depth) = (F64(path[203].x) / 1000.0, F64(path[203].y) / 1000.0)
  tab = open_night(7)
  tab.resize(1366, 768)
  play(tab, 4, 85, 0, 100)
  pick_row(tab, 1)

  // These are on the cross's upper right arm, clear of the red line, and in the sea on the pod.
  for (tick, has_cross) in [(203, true), (202, false), (258, true)] {
    slide_to(tab, tick)
    expect is_cross(sea_color(tab, across + 4.6, depth - 7.0)) == has_cross
    expect is_cross(trace_color(tab, 203.0 / 60.0 + 0.12, depth - 7.0, 8.0)) == has_cross
  }

  // The pod and the trace's head are back at 853 m.
  slide_to(tab, 120)
  expect sea_color(tab, F64(path[120].x) / 1000.0, 859.0).r == 255
  expect trace_color(tab, 2.0, 853.0, 8.0).r == 255 and trace_color(tab, 2.9, 945.0, 8.0).a < 100
}

test "a dive that has left the trace is shown whole, with its own lines, on an axis that holds still" {
  set_time_limit(120s)
  tab = open_night(3)
  play(tab, 2, 140, 0, 73)
  for _ in 0..4 {
    if tab.is_visible("Try again") { click_on_card(tab, "Try again") }
    play(tab, 0, 80, 0, 30)
  }

  wait(400ms)
  expect reddest_along(tab, 371.0) < 100 and reddest_along(tab, 555.0) < 100
  pick_row(tab, 1)
  expect tab.value("Time") == "1500"
  expect reddest_along(tab, 371.0) > 150 and reddest_along(tab, 555.0) > 150
  for depth in [371.0, 555.0] {
    expect [1.0, 1.4, 1.8, 2.2].any(seconds => trace_color(tab, seconds, depth, 25.0).r > 200)
  }

  // The orange head of the line is where a 25-second axis puts it, at every tick.
  for tick in [1500, 900, 300] {
    slide_to(tab, tick)
    depth = readings(tab)[0].replace(" m", "").to_float() else panic("a depth")
    head = trace_color(tab, F64(tick) / 60.0, depth, 25.0)
    expect (head.r, head.g, head.b) == (255, 159, 67)
  }

  tab.press("t")
  expect not is_looking_back(tab) and stores(tab) == ["2 left", "8 left"]
  wait(3s)
  expect tab.texts(css(".log tbody tr"))[0] == "6 0 80 ml by the boat 30% Floated back up"
}

// How green the right end of a ring is: dim if it's empty there, and bright if it's filled.
fn ring_green(tab: BrowserTab, across: F64, depth: F64) -> Int {
  [89.0, 90.0, 91.0].map(reach => sea_color(tab, across + reach, depth).g).max() else 0
}

test "a guest that has eaten since is back in its ring" {
  tab = open_night(7)
  play(tab, 3, 95, 100, 40)
  play(tab, 3, 95, -180, 40)
  wait(3s)
  expect ring_green(tab, 250.0, 435.0) < 100
  pick_row(tab, 1)
  expect ring_green(tab, 250.0, 435.0) > 100
}

test "the winning dive's ring fills and empties with the slider, and the night stays won" {
  tab = open_night(1)
  play(tab, 0, 80, 0, 30)
  play(tab, 2, 80, 0, 30)
  pick_row(tab, 2)
  expect is_looking_back(tab) and not tab.is_visible("Load this again")
  end = tab.value("Time").to_int() else panic("a tick")
  slide_to(tab, 0)
  expect sea(tab).contains("The lanternfish waits")
  expect 120 < ring_green(tab, 620.0, 290.0 + 6.0) < 220
  slide_to(tab, end - 1)
  expect ring_green(tab, 620.0, 290.0 + 6.0) > 220
  slide_to(tab, end)
  expect not sea(tab).contains("lanternfish")
  tab.press("escape")
  expect stars(tab) == 2
  expect tab.stored(:local, "logbook") == `{"best":[2]}`
}

test "the deck's aim is hidden while looking back" {
  tab = open_night(3)
  play(tab, 0, 400, -200, 10)
  load(tab, 2, 140, 150, 60)
  pick_row(tab, 1)
  expect sea_color(tab, 530.0, 265.0).r < 100
  tab.press("escape")
  wait(400ms)
  expect sea_color(tab, 530.0, 265.0).r > 200
}
