// A click that was meant for the deck may arrive just after the closing card has taken its place.
import test_tabs { BrowserTab, css, wait }
import ./helpers { log_numbers, open_link, open_night, play, sea, stores }

with test_tabs

test "a late click on Hurry keeps the sea that was just won" {
  set_time_limit(120s)
  tab = open_link("/?sea=7")
  tab.resize(1280, 720)
  play(tab, 4, 250, 140, 34)
  play(tab, 4, 300, 40, 37)
  (hurry, seven) = (tab.bounding_box("Hurry"), sea(tab))
  play(tab, 2, 65, -160, 91)
  wait(200ms)
  button = tab.bounding_box("Find a new sea")
  (x, y) = (hurry.x + hurry.width / 2.0, hurry.y + hurry.height / 2.0)
  tab.point_at("Find a new sea", x - button.x, y - button.y)
  tab.pointer_down()
  tab.pointer_up()
  wait(2s)
  expect tab.is_visible("Supper is served") and log_numbers(tab) == "3 2 1"
  expect tab.address() == "/?sea=7" and tab.stored(:local, "sea") == "7"
  tab.click("Find a new sea")
  expect sea(tab) != seven and tab.stored(:local, "sea") != "7" and log_numbers(tab) == ""
}

test "each closing card ignores an early click or tap, but not a later one or a key" {
  set_time_limit(120s)
  tab = open_night(1)
  for _ in 0..3 { play(tab, 0, 400, 0, 10) }
  wait(200ms)
  tab.click("Try again")
  wait(1300ms)
  expect tab.is_visible("Out of pods")
  tab.click("Try again")
  expect stores(tab) == ["3 left", "7 left"]

  play(tab, 2, 80, 0, 30)
  wait(200ms)
  tab.tap("Next night")
  wait(300ms)
  expect tab.is_visible("Supper is served")
  tab.press("enter")
  expect tab.texts(css("h2")) == ["Weigh it down"]
}
