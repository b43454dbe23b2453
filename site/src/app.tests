import test_tabs { css, wait }
import ./helpers { is_diving, open_night, sea_color, stores }

with test_tabs

test "picking a night shows its briefing and its layers" {
  tab = open_night(1)
  expect tab.texts(css("h2")) == ["First supper"]

  // At 250 m, the first night's sea is still in its top layer, and the second's is in its next.
  lighter = sea_color(tab, 900.0, 250.0)
  tab.click("Night 2")
  wait(400ms)
  expect tab.texts(css("h2")) == ["Weigh it down"]
  expect sea_color(tab, 900.0, 250.0).g < lighter.g - 10
}

test "an animal is drawn, and described, where it waits" {
  tab = open_night(2)
  expect sea_color(tab, 675.0, 512.0).r > 150 and sea_color(tab, 475.0, 512.0).r < 100
  expect tab.name_of(css("#sea"))
    == "The sea. From 0 m it flows right at 14 m/s. "
      + "From 200 m it flows left at 10 m/s. From 460 m it flows left at 26 m/s. "
      + "The hatchetfish waits at 505 m, 40 m right."
}

test "the keys throw, hurry and start over, even from a slider" {
  tab = open_night(1)
  tab.press_in("Force", "t")
  expect stores(tab) == ["2 left", "5 left"]
  tab.press("h")
  expect tab.attribute("Hurry", "aria-pressed") == "true"
  tab.press("r")
  expect stores(tab) == ["3 left", "7 left"]
}

test "holding the key down throws just one pod" {
  tab = open_night(1)
  tab.type("Air pocket", "400")
  tab.key_down("t")
  wait(4s)
  expect not is_diving(tab)
  tab.key_repeat("t")
  expect stores(tab) == ["2 left", "5 left"]
}

test "no pod is thrown from behind the help" {
  tab = open_night(1)
  tab.click("How to play")
  expect tab.is_visible("Back to the boat")
  tab.press("t")
  tab.press("escape")
  expect not tab.is_visible("Back to the boat") and stores(tab) == ["3 left", "7 left"]
}

test "the sound stays off after a reload" {
  tab = open_night(1)
  expect tab.attribute("Sound", "aria-pressed") == "true"
  tab.click("Sound")
  tab.reload()
  expect tab.attribute("Sound", "aria-pressed") == "false"
}
