import test_tabs { css, wait }
import ./helpers { open_night, reddest_along }

with test_tabs

test "the forecast follows the ballast and the air" {
  tab = open_night(3)
  expect tab.texts(css("#forecast")) == ["It won't settle anywhere. No return from 14 m."]
  tab.type("Air pocket", "50")
  expect tab.texts(css("#forecast")) == ["Too heavy: it will never stop sinking."]

  // The pod weighs 1,110 g. It displaces 1,109.98 g at 370 m, and 1,110.24 g at 371 m.
  tab.type("Air pocket", "140")
  expect tab.texts(css("#weight, #air")) == ["1,110 g in all", "140 ml"]
  expect tab.texts(css("#forecast")) == ["Settles at 371 m. No return from 555 m."]
  tab.click("1 piece")
  expect tab.texts(css("#weight")) == ["1,030 g in all"]
  expect tab.texts(css("#forecast")) == ["Too light: it will float back up."]
}

test "the lines on the sea are at the depths that the forecast gives" {
  tab = open_night(3)
  tab.type("Air pocket", "140")
  wait(400ms)
  expect reddest_along(tab, 371.0) > 150 and reddest_along(tab, 555.0) > 150
  expect reddest_along(tab, 362.0) < 100 and reddest_along(tab, 545.0) < 100
}
