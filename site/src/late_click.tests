// A click that was meant for the deck may arrive just after the closing card has taken its place.
import test_tabs { BrowserTab, css, wait }
import ./helpers {
  log_numbers, open_link, open_night, play, play_as_advised, sea, stores, title, win_sea_seven,
}

with test_tabs

test "a late click on Hurry keeps the sea that was just won" {
  set_time_limit(120s)
  tab = open_link("/?sea=7")
  tab.resize(1280, 720)
  (hurry, seven) = (tab.bounding_box("Hurry"), sea(tab))
  win_sea_seven(tab)
  wait(200ms)
  button = tab.bounding_box("Find a new sea")
  (x, y) = (hurry.x + hurry.width / 2.0, hurry.y + hurry.height / 2.0)
  expect button.x < x < button.x + button.width and button.y < y < button.y + button.height
  tab.point_at("Find a new sea", x - button.x, y - button.y)
  tab.pointer_down()
  tab.pointer_up()
  wait(2s)
  expect tab.is_visible("Supper is served") and log_numbers(tab) == "3 2 1"
  expect tab.address() == "/?sea=7" and tab.stored(:local, "sea") == "7"
  tab.click("Find a new sea")
  expect sea(tab) != seven and tab.stored(:local, "sea") != "7" and log_numbers(tab) == ""
}

test "each closing card ignores an early click or tap, but not a later one or a key" {
  set_time_limit(120s)
  tab = open_night(1)
  for _ in 0..3 { play(tab, 0, 400, 0, 10) }
  wait(200ms)
  tab.click("Try again")
  wait(1300ms)
  expect tab.is_visible("Out of pods")
  tab.click("Try again")
  expect stores(tab) == ["3 left", "7 left"]

  play(tab, 2, 80, 0, 30)
  wait(200ms)
  tab.tap("Next night")
  wait(300ms)
  expect tab.is_visible("Supper is served")
  tab.press("enter")
  expect title(tab) == "Weigh it down"
}

type Close = night_won | last_night_won | night_lost | sea_won | sea_lost

fn play_until(close: Close) -> BrowserTab {
  tab = match close {
    :night_won | :night_lost => open_night(1)
    :last_night_won => open_night(8)
    :sea_won | :sea_lost => open_link("/?sea=7")
  }

  while not tab.is_visible(css(".ending")) {
    if close is :night_lost | :sea_lost { play(tab, 0, 400, 0, 10) } else { play_as_advised(tab) }
  }

  tab
}

// All that the page shows, what has the focus, the address and what's kept.
fn everything(tab: BrowserTab) -> (Text, List<Text>, Text, Text?) {
  (tab.screen(), tab.texts(css(":focus")), tab.address(), tab.stored(:local, "sea"))
}

test "however a night ends, no press that begins on the card in its first second does anything" {
  set_time_limit(120s)
  (close, ends_with_finger) = (Close.all[each(0..Close.all.size)], each(false, true))
  tab = play_until(close)
  as_it_ended = everything(tab)
  button = css(".ending button")
  for pause in [0ms, 500ms, 400ms] {
    wait(pause)
    for part in [button, css(".ending h3"), css(".ending .fact")] {
      tab.click(part)
      tab.double_click(part)
      tab.tap(part)
      expect everything(tab) == as_it_ended
    }
  }

  // This press is still held when the second is up.
  tab.point_at(button, 20.0, 20.0)
  if ends_with_finger { tab.finger_down(button, 20.0, 20.0) } else { tab.pointer_down() }
  wait(200ms)
  if ends_with_finger { tab.finger_up() } else { tab.pointer_up() }
  expect everything(tab) == as_it_ended

  if ends_with_finger { tab.tap(button) } else { tab.click(button) }
  expect not tab.is_visible(css(".ending"))
}
