// What a win is worth, and how the best stars are saved.
import test_tabs { BrowserTab, css, open_blank_tab, wait }
import ./helpers {
  click_compass, click_on_card, go_to, is_fresh_on_sea_seven, load, load_and_aim, open_link,
  open_night, play, play_as_advised, report, stars, stars_in_picker, stores, throw_and_wait, title,
}

with test_tabs

fn waste_a_pod(tab: BrowserTab) { play(tab, 0, 400, 0, 10) }

fn feed_the_lanternfish(tab: BrowserTab) { play(tab, 2, 80, 0, 30) }

// This is the example in README.md.
test "the first night is won with the pod on deck, and a reload picks up at the second" {
  tab = open_link("/")
  expect load_and_aim(tab) == ["1,110 g in all", "80 ml", "by the boat", "30%"]
  expect tab.is_checked("2 pieces") and tab.texts(css("#forecast")) == ["Settles at 297 m."]
  throw_and_wait(tab)
  expect report(tab) == "The lanternfish ate it at 292 m."
  expect stars(tab) == 3 and tab.is_visible("Not a pod was wasted.")
  expect tab.is_focused("Next night")
  tab.reload()
  expect title(tab) == "Weigh it down" and stars_in_picker(tab) == ["1 ★★★", "2"]
}

test "a wasted pod costs a star, and a worse result doesn't replace a better" {
  tab = open_night(1)
  waste_a_pod(tab)
  feed_the_lanternfish(tab)
  expect stars(tab) == 2 and tab.is_visible("1 pod was wasted.")
  tab.click("Start over")
  waste_a_pod(tab)
  waste_a_pod(tab)
  feed_the_lanternfish(tab)
  expect stars(tab) == 1 and tab.is_visible("2 pods were wasted.")
  expect stars_in_picker(tab) == ["1 ★★", "2"]
  click_on_card(tab, "Next night")
  expect title(tab) == "Weigh it down"
}

test "a win of one star is saved, and a reload picks up after it" {
  tab = open_night(1)
  play(tab, 0, 80, 0, 30)
  play(tab, 0, 80, 0, 30)
  play(tab, 2, 80, 0, 30)
  expect stars(tab) == 1
  tab.reload()
  expect title(tab) == "Weigh it down" and stars_in_picker(tab) == ["1 ★", "2"]
}

test "two tabs that play at the same time keep each other's best stars" {
  set_time_limit(240s)
  (first, second) = (open_night(1), open_night(1))
  waste_a_pod(second)
  load(second, 2, 80, 0, 30)
  first.click("Hurry")
  first.click("Throw the pod")
  wait(1s)
  second.click("Throw the pod")
  wait(8s)
  expect (stars(first), stars(second)) == (3, 2)
  click_on_card(second, "Next night")
  play_as_advised(second)
  expect stars_in_picker(first) == ["1 ★★★", "2 ★★"]
    and stars_in_picker(second) == ["1 ★★★", "2 ★★"]
}

test "a win is added to stars that another tab saved unheard" {
  tab = open_night(1)
  tab.store(:local, "logbook", `{"best":[1,0,3]}`, is_heard: false)
  throw_and_wait(tab)
  expect tab.stored(:local, "logbook") == `{"best":[3,0,3]}`
}

test "a winning pod earns nothing for any night if the boat leaves before it's eaten" {
  tab = open_night(1)
  tab.click("Throw the pod")
  wait(3s)
  tab.click("Night 2")
  wait(12s)
  expect tab.stored(:local, "logbook") is none and stores(tab) == ["3 left", "9 left"]
}

test "a logbook that makes no sense starts the cruise from the beginning" {
  tab = open_blank_tab()
  tab.store(:local, "logbook", `{"best":[9,-1]}`)
  tab.visit("/")
  expect title(tab) == "First supper" and stars_in_picker(tab) == ["1", "2"]
}

test "saved stars, the kept sea and the sound setting all open, and a win changes just the stars" {
  tab = open_blank_tab()
  tab.store(:local, "logbook", `{"best":[3,2,1,3,3,3,3,0]}`)
  tab.store(:local, "sea", "7")
  tab.store(:local, "muted", "true")
  go_to(tab, "/")
  expect title(tab) == "Supper for the oarfish"
    and tab.attribute("Sound", "aria-pressed") == "false"
  play(tab, 3, 100, 160, 90)
  expect report(tab) == "The oarfish ate it at 796 m."
  expect tab.stored(:local, "logbook") == `{"best":[3,2,1,3,3,3,3,3]}`
  expect tab.stored(:local, "sea") == "7" and tab.stored(:local, "muted") == "true"
  tab.reload()
  expect title(tab) == "First supper"
  click_compass(tab)
  expect is_fresh_on_sea_seven(tab)
}
