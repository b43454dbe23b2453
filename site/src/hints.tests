import test_tabs { BrowserTab, wait }
import ./helpers { click_compass, is_diving, load, open_night, play, report, stars }

with test_tabs

test "on the third night, each miss gets a hint, and the meal gets none" {
  set_time_limit(120s)
  tab = open_night(3)
  play(tab, 2, 140, 0, 38)
  expect report(tab) == "It floated back up from 244 m, and a gull took it. Try a harder throw."
  play(tab, 2, 140, 0, 74)
  expect report(tab).starts_with("Its air was squeezed past recovery at 555 m")
  expect report(tab).ends_with(". Try a softer throw.")
  play(tab, 2, 140, 0, 73)
  expect report(tab).starts_with("It dissolved at ")
  expect report(tab).ends_with(". Try a splash further left.")
  play(tab, 2, 140, -60, 73)
  expect report(tab).starts_with("The barreleye ate it at ") and report(tab).ends_with(" m.")
  expect stars(tab) == 1
}

fn hint_after_theft(tab: BrowserTab) -> Text {
  expect report(tab).starts_with("The Humboldt squid stole it at ")
  report(tab).cut_text(" m. ").1 else ""
}

test "on the fifth night, the hints lead past the thief" {
  tab = open_night(5)
  play(tab, 2, 65, 0, 30)
  expect report(tab) == "The Humboldt squid stole it at 279 m. Try a harder throw."
  play(tab, 2, 65, 0, 56)
  expect hint_after_theft(tab) == "Try a splash further right."
  play(tab, 2, 65, 200, 56)
  expect report(tab).starts_with("The hatchetfish ate it at ")
}

test "a hint points to the nearer splash, and left in a tie" {
  tab = open_night(7)
  play(tab, 2, 60, -70, 82)
  expect hint_after_theft(tab) == "Try a splash further left."
  play(tab, 2, 60, -60, 82)
  expect hint_after_theft(tab) == "Try a splash further right."
}

test "a hint costs no star, and isn't shown before the dive ends" {
  tab = open_night(1)
  load(tab, 0, 80, 0, 30)
  tab.click("Throw the pod")
  while is_diving(tab) {
    expect not tab.screen().contains("No throw")
    wait(200ms)
  }

  expect report(tab).ends_with(". No throw of this load would have fed a guest.")
  play(tab, 2, 80, 0, 30)
  expect stars(tab) == 2
}

test "there are hints in open water" {
  tab = open_night(1)
  tab.store(:local, "sea", "7")
  click_compass(tab)
  tab.click("Ask the skipper")
  tab.type("Splash", if tab.value("Splash").starts_with("-") { "200" } else { "-200" })
  tab.click("Hurry")
  tab.click("Throw the pod")
  wait(8s)
  expect report(tab).contains(" Try a splash further ")
}
