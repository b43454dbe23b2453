import test_tabs { wait }
import ./helpers { is_diving, load, open_night }

with test_tabs

test "a dive waits while its tab is hidden" {
  tab = open_night(1)
  tab.click("Throw the pod")
  wait(2s)
  tab.hide()
  wait(1m)
  tab.show()
  wait(1s)
  expect is_diving(tab)
}

test "Hurry plays a dive four times as fast" {
  // This dive takes 12.55 s, after 0.7 s in the air.
  tab = open_night(3)
  load(tab, 2, 140, 0, 85)
  tab.click("Throw the pod")
  wait(5s)
  tab.click("Hurry")
  wait(1600ms)
  expect is_diving(tab)
  wait(1s)
  expect not is_diving(tab)
}
