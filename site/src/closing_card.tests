// The card that ends a night: what it says, where its button goes, and the clicks that it ignores.
import test_tabs { BrowserTab, css, wait }
import ./helpers {
  click_compass, click_on_card, log_numbers, open_link, open_night, play, play_as_advised, sea,
  stores, title, win_sea_seven,
}

with test_tabs

test "running out of pods ends the night with no stars, and trying again restocks the boat" {
  tab = open_night(4)
  warning = "Too few pods are left to feed everyone."
  play(tab, 0, 400, 0, 10)
  expect not tab.is_visible(warning)
  play(tab, 0, 400, 0, 10)
  expect tab.is_visible(warning)
  play(tab, 0, 400, 0, 10)
  expect tab.is_visible("The lanternfish and the anglerfish went hungry.")
  expect tab.stored(:local, "logbook") is none
  click_on_card(tab, "Try again")
  expect stores(tab) == ["3 left", "8 left"] and tab.value("Air pocket") == "400"
}

test "the seventh night leads to the oarfish" {
  tab = open_night(7)
  for _ in 0..3 { play_as_advised(tab) }

  click_on_card(tab, "Next night")
  expect title(tab) == "Supper for the oarfish"
}

test "open water follows the oarfish, and leaves the logbook alone" {
  tab = open_night(8)
  play_as_advised(tab)
  logbook = tab.stored(:local, "logbook")
  expect logbook == `{"best":[0,0,0,0,0,0,0,2]}`
  expect not tab.is_visible("Find a new sea")
  click_on_card(tab, "Open water")
  expect title(tab) == "Uncharted water"
  first_sea = sea(tab)
  for _ in 0..3 { play_as_advised(tab) }

  expect tab.is_visible("Supper is served") and tab.stored(:local, "logbook") == logbook
  click_on_card(tab, "Find a new sea")
  expect sea(tab) != first_sea and stores(tab)[0] == "5 left"
}

test "the oarfish's closing button goes to the sea that's kept, whatever else was saved" {
  tab = open_night(1)
  click_compass(tab)
  kept = sea(tab)
  tab.click("Night 8")
  tab.click("Sound")
  play(tab, 3, 100, 160, 90)
  click_on_card(tab, "Open water")
  expect sea(tab) == kept
}

test "a sea that's won still offers a new one, just once, and doesn't jump on a phone" {
  tab = open_night(1)
  tab.resize(390, 800)
  click_compass(tab)
  below_title = tab.bounding_box(css("#sea")).y - tab.bounding_box(css("h1")).y
  for _ in 0..3 { play_as_advised(tab) }

  expect tab.is_visible("Supper is served") and tab.texts("Find a new sea").size == 1
  expect tab.bounding_box(css("#sea")).y - tab.bounding_box(css("h1")).y == below_title
}

test "a stray Enter after winning open water loses neither the sea nor its log" {
  tab = open_night(1)
  click_compass(tab)
  kept = tab.stored(:local, "sea")
  for _ in 0..3 { play_as_advised(tab) }

  expect tab.is_focused(css(".ending h3"))
  tab.press("enter")
  expect tab.is_visible("Supper is served") and log_numbers(tab) == "3 2 1"
  expect tab.stored(:local, "sea") == kept
  tab.press("tab")
  expect tab.is_focused("Find a new sea")
}

// A click that was meant for the deck may arrive just after the card has taken its place.
test "a late click on Hurry keeps the sea that was just won" {
  set_time_limit(120s)
  tab = open_link("/?sea=7")
  tab.resize(1280, 720)
  (hurry, seven) = (tab.bounding_box("Hurry"), sea(tab))
  win_sea_seven(tab)
  wait(200ms)
  button = tab.bounding_box("Find a new sea")
  (x, y) = (hurry.x + hurry.width / 2.0, hurry.y + hurry.height / 2.0)
  expect button.x < x < button.x + button.width and button.y < y < button.y + button.height
  tab.point_at("Find a new sea", x - button.x, y - button.y)
  tab.pointer_down()
  tab.pointer_up()
  wait(2s)
  expect tab.is_visible("Supper is served") and log_numbers(tab) == "3 2 1"
  expect tab.address() == "/?sea=7" and tab.stored(:local, "sea") == "7"
  tab.click("Find a new sea")
  expect sea(tab) != seven and tab.stored(:local, "sea") != "7" and log_numbers(tab) == ""
}

test "each closing card ignores an early click or tap, but not a later one or a key" {
  set_time_limit(120s)
  tab = open_night(1)
  for _ in 0..3 { play(tab, 0, 400, 0, 10) }
  wait(200ms)
  tab.click("Try again")
  wait(1300ms)
  expect tab.is_visible("Out of pods")
  tab.click("Try again")
  expect stores(tab) == ["3 left", "7 left"]

  play(tab, 2, 80, 0, 30)
  wait(200ms)
  tab.tap("Next night")
  wait(300ms)
  expect tab.is_visible("Supper is served")
  tab.press("enter")
  expect title(tab) == "Weigh it down"
}

type Close = night_won | last_night_won | night_lost | sea_won | sea_lost

fn play_until(close: Close) -> BrowserTab {
  tab = match close {
    :night_won | :night_lost => open_night(1)
    :last_night_won => open_night(8)
    :sea_won | :sea_lost => open_link("/?sea=7")
  }

  while not tab.is_visible(css(".ending")) {
    if close is :night_lost | :sea_lost { play(tab, 0, 400, 0, 10) } else { play_as_advised(tab) }
  }

  tab
}

// All that the page shows, what has the focus, the address and what's kept.
fn everything(tab: BrowserTab) -> (Text, List<Text>, Text, Text?) {
  (tab.screen(), tab.texts(css(":focus")), tab.address(), tab.stored(:local, "sea"))
}

test "however a night ends, no press that begins on the card in its first second does anything" {
  set_time_limit(120s)
  (close, ends_with_finger) = (Close.all[each(0..Close.all.size)], each(false, true))
  tab = play_until(close)
  as_it_ended = everything(tab)
  button = css(".ending button")
  for pause in [0ms, 500ms, 400ms] {
    wait(pause)
    for part in [button, css(".ending h3"), css(".ending .fact")] {
      tab.click(part)
      tab.double_click(part)
      tab.tap(part)
      expect everything(tab) == as_it_ended
    }
  }

  // This press is still held when the second is up.
  tab.point_at(button, 20.0, 20.0)
  if ends_with_finger { tab.finger_down(button, 20.0, 20.0) } else { tab.pointer_down() }
  wait(200ms)
  if ends_with_finger { tab.finger_up() } else { tab.pointer_up() }
  expect everything(tab) == as_it_ended

  if ends_with_finger { tab.tap(button) } else { tab.click(button) }
  expect not tab.is_visible(css(".ending"))
}
