import test_tabs { css, wait }
import ./helpers { is_diving, is_in_sight, open_night, sea, sea_color, stores, title }

with test_tabs

test "picking a night shows its briefing and its layers" {
  tab = open_night(1)
  expect title(tab) == "First supper"

  // At 250 m, the first night's sea is still in its top layer, and the second's is in its next.
  lighter = sea_color(tab, 900.0, 250.0)
  tab.click("Night 2")
  wait(400ms)
  expect title(tab) == "Weigh it down"
  expect sea_color(tab, 900.0, 250.0).g < lighter.g - 10
}

test "an animal is drawn, and described, where it waits" {
  tab = open_night(2)
  expect sea_color(tab, 675.0, 512.0).r > 150 and sea_color(tab, 475.0, 512.0).r < 100
  expect sea(tab)
    == "The sea. From 0 m it flows right at 14 m/s. "
      + "From 200 m it flows left at 10 m/s. From 460 m it flows left at 26 m/s. "
      + "The hatchetfish waits at 505 m, 40 m right."
}

test "the keys throw, hurry and start over, even from a slider" {
  tab = open_night(1)
  tab.press_in("Force", "t")
  expect stores(tab) == ["2 left", "5 left"]
  tab.press("h")
  expect tab.attribute("Hurry", "aria-pressed") == "true"
  tab.press("r")
  expect stores(tab) == ["3 left", "7 left"]
}

test "holding the key down throws just one pod" {
  tab = open_night(1)
  tab.type("Air pocket", "400")
  tab.key_down("t")
  wait(4s)
  expect not is_diving(tab)
  tab.key_repeat("t")
  expect stores(tab) == ["2 left", "5 left"]
}

test "no pod is thrown from behind the help" {
  tab = open_night(1)
  tab.click("How to play")
  expect tab.is_visible("Back to the boat")
  tab.press("t")
  tab.press("escape")
  expect not tab.is_visible("Back to the boat") and stores(tab) == ["3 left", "7 left"]
}

test "the sound stays off after a reload" {
  tab = open_night(1)
  expect tab.attribute("Sound", "aria-pressed") == "true"
  tab.click("Sound")
  tab.reload()
  expect tab.attribute("Sound", "aria-pressed") == "false"
}

// This has the browser's own speaker, so it's the one that tries the claim in speaker.stet.
test "the sound can be turned off and on again in the middle of a dive" {
  tab = open_night(1)
  tab.click("Throw the pod")
  wait(1s)
  tab.click("Sound")
  tab.click("Sound")
  wait(12s)
  expect tab.is_visible("Supper is served")
}

test "on a phone, the sea and the button that throws fit on one screen" {
  tab = open_night(7)
  tab.resize(360, 740)
  (sea, button) = (tab.bounding_box(css("#sea")), tab.bounding_box("Throw the pod"))
  expect sea.width == 360.0 and button.y + button.height - sea.y < 740.0
  expect not tab.overflows_horizontally(css("html"))
}

test "on a phone that's on its side, all of the sea is in sight with the button that throws" {
  set_time_limit(120s)
  (width, height) = each((844, 390), (667, 375), (844, 340))
  tab = open_night(1)
  tab.resize(width, height)
  for place in ["Night 1", "Night 3", "Night 7", "Night 8", "Open water"] {
    tab.click(place)
    expect is_in_sight(tab, css("#sea"), width, height)
    expect is_in_sight(tab, "Throw the pod", width, height)
    expect not tab.overflows_horizontally(css("html"))

    // At the size that matters most, the button needn't float over anything.
    button = tab.bounding_box("Throw the pod")
    expect height < 390 or tab.bounding_boxes(css(".controls")).all(box => not box.overlaps(button))
  }
}

test "the scenery holds still if less motion is asked for" {
  tab = open_night(8)
  across_the_oarfish = List.filled_by(12, step => 590.0 + 8.0 * F64(step))
  for is_reduced in [false, true] {
    tab.set_reduced_motion(is_reduced)
    wait(400ms)
    earlier = across_the_oarfish.map(x => sea_color(tab, x, 900.0))
    wait(1s)
    expect (across_the_oarfish.map(x => sea_color(tab, x, 900.0)) == earlier) == is_reduced
  }
}

test "nothing that a person does at random breaks the page" {
  set_time_limit(120s)
  open_night(7).run_random_steps(60)
}
