import test_tabs { BrowserTab, css, wait }
import ./helpers {
  aim, is_diving, load, open_night, play, reddest_along, sea_pixel, stars, stars_in_picker, stores,
  throw_and_wait,
}

with test_tabs

test "the forecast follows the ballast and the air" {
  tab = open_night(3)
  expect tab.texts(css("#forecast")) == ["It won't settle anywhere. No return from 14 m."]
  tab.type("Air pocket", "50")
  expect tab.texts(css("#forecast")) == ["Too heavy: it will never stop sinking."]

  // The pod weighs 1,110 g. It displaces 1,109.98 g at 370 m, and 1,110.24 g at 371 m.
  tab.type("Air pocket", "140")
  expect tab.texts(css("#weight, #air")) == ["1,110 g in all", "140 ml"]
  expect tab.texts(css("#forecast")) == ["Settles at 371 m. No return from 555 m."]
  tab.click("1 piece")
  expect tab.texts(css("#weight")) == ["1,030 g in all"]
  expect tab.texts(css("#forecast")) == ["Too light: it will float back up."]
}

test "the lines on the sea are at the depths that the forecast gives" {
  tab = open_night(3)
  tab.type("Air pocket", "140")
  wait(400ms)
  expect reddest_along(tab, 371.0) > 150 and reddest_along(tab, 555.0) > 150
  expect reddest_along(tab, 362.0) < 100 and reddest_along(tab, 545.0) < 100
}

// Whether there are words in gold or red at this depth, near the sea's right edge.
fn is_labeled(tab: BrowserTab, depth: F64) -> Bool {
  (right, y) = sea_pixel(tab, 1200.0, depth)
  List
    .filled_by(12, step => tab.color_at(css("#sea"), right - 40.0 - F64(step), y))
    .any(it => it.r > 150)
}

test "a pod that suits two depths has a line and a label at each" {
  tab = open_night(2)
  load(tab, 2, 20, 0, 30)
  wait(400ms)
  expect tab.texts(css("#forecast")) == ["Settles at 279 m or 462 m."]
  expect [279.0, 370.0, 462.0].map(depth => reddest_along(tab, depth) > 150) == [true, false, true]
  expect [263.0, 370.0, 446.0].map(depth => is_labeled(tab, depth)) == [true, false, true]
}

test "a throw spends one pod and its ballast, even if the button is pressed twice" {
  tab = open_night(2)
  expect stores(tab) == ["3 left", "9 left"]
  load(tab, 4, 100, -120, 65)
  expect aim(tab) == ["120 m left", "65%"]
  tab.double_click("Throw the pod")
  expect stores(tab) == ["2 left", "5 left"]
  expect tab.count(css(".pods .spent")) == 1 and tab.count(css(".iron .spent")) == 4
}

test "a pod can't be given more ballast than is left" {
  tab = open_night(1)
  play(tab, 5, 0, 0, 100)
  expect tab.is_checked("2 pieces") and tab.is_disabled("3 pieces")
  expect tab.texts(css("#weight")) == ["1,110 g in all"]
  throw_and_wait(tab)
  expect stores(tab) == ["1 left", "0 left"] and tab.is_checked("0 pieces")
}

test "starting over keeps the load that won, and not a heavier one from before" {
  tab = open_night(1)
  play(tab, 5, 0, 0, 100)
  play(tab, 2, 80, 0, 30)
  tab.click("Start over")
  expect tab.texts(css("#weight, #air")) == ["1,110 g in all", "80 ml"]
  throw_and_wait(tab)
  expect stars(tab) == 3
}

test "starting over during a dive takes the pod back before it can feed anyone" {
  tab = open_night(1)
  tab.click("Throw the pod")
  wait(3s)
  tab.click("Start over")
  wait(12s)
  expect stores(tab) == ["3 left", "7 left"] and stars_in_picker(tab) == ["1", "2"]
  expect tab.is_visible("Throw a pod, and its depth is traced here.")
}

test "leaving in the middle of a dive starts the next night afresh" {
  tab = open_night(1)
  tab.click("Throw the pod")
  wait(2s)
  tab.click("Night 2")
  wait(1s)
  expect stores(tab) == ["3 left", "9 left"] and tab.is_enabled("Throw the pod")
  expect tab.is_visible("Throw a pod, and its depth is traced here.")
}

test "picking the night that's being played doesn't abandon it" {
  tab = open_night(1)
  tab.click("Throw the pod")
  tab.click("Night 1")
  expect is_diving(tab) and stores(tab) == ["2 left", "5 left"]
}
