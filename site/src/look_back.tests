import test_tabs { css, wait }
import ./helpers {
  is_diving, is_in_sight, is_looking_back, load, load_and_aim, log_numbers, open_night, open_phone,
  pick_row, play, put_finger, readings, report, sea, sea_in_page, slide_finger, stars, stores,
}

with test_tabs

test "the time slider starts at a dive's end, and the readings follow it" {
  tab = open_night(7)
  play(tab, 4, 85, 0, 100)
  pick_row(tab, 1)
  expect tab.value("Time") == "258" and tab.texts(css("#moment")) == ["4.30 s, tick 258"]
  expect readings(tab) == ["1,000 m", "19.6 ml", "1,270.0 g", "1,269.4 g"]
  tab.type("Time", "120")
  wait(3s)
  expect readings(tab) == ["853 m", "22.1 ml", "1,270.0 g", "1,272.5 g"]
  tab.type("Time", "0")
  expect readings(tab) == ["0 m", "85.0 ml", "1,270.0 g", "1,123.0 g"]
  expect stores(tab) == ["4 left", "7 left"]
  tab.click("Back to the deck")
  expect readings(tab)[0] == "1,000 m"
}

test "the keyboard picks a row, moves by single ticks, and gets the row back" {
  tab = open_night(7)
  play(tab, 4, 85, 0, 100)
  play(tab, 0, 400, 0, 10)
  tab.press_in("Look back at dive 1", each("enter", "space"))
  expect tab.is_focused("Time") and tab.value("Time") == "258"
  tab.press("left")
  expect tab.value("Time") == "257"
  tab.press("escape")
  expect not is_looking_back(tab) and tab.is_focused("Look back at dive 1")
}

test "a click anywhere on a row picks it, and each row starts at its own end" {
  tab = open_night(7)
  play(tab, 4, 85, 0, 100)
  play(tab, 0, 400, 0, 10)
  pick_row(tab, 2)
  row = css(".log tbody tr:last-child")
  tab.point_at(row, tab.bounding_box(row).width - 20.0, 10.0)
  tab.pointer_down()
  tab.pointer_up()
  expect tab.value("Time") == "258"
  expect tab.texts(css(".row-link[aria-current]")) == ["1"]
}

test "a logged dive reads as it did, whoever has eaten since" {
  tab = open_night(7)
  play(tab, 3, 95, 100, 40)
  stolen = report(tab)
  play(tab, 3, 95, -180, 40)
  play(tab, 3, 95, 100, 40)
  hopeless = report(tab)
  expect stolen.ends_with(" Try a splash further left.")
  expect hopeless.ends_with(" No throw of this load would have fed a guest.")
  expect not sea(tab).contains("barreleye")
  pick_row(tab, 1)
  expect report(tab) == stolen and sea(tab).contains("The barreleye waits")
  tab.click("Start over")
  pick_row(tab, 3)
  expect report(tab) == hopeless and not sea(tab).contains("barreleye")
}

test "a near miss is still told once that guest has eaten" {
  tab = open_night(6)
  play(tab, 2, 10, -120, 58)
  near_miss = report(tab)
  expect near_miss.contains("It was beside the gulper eel for 1.1 s")
  play(tab, 2, 10, -120, 70)
  pick_row(tab, 1)
  expect report(tab) == near_miss
}

test "no row can be picked while a pod is in the water" {
  tab = open_night(1)
  play(tab, 0, 80, 0, 30)
  load(tab, 2, 80, 0, 30)
  tab.click("Throw the pod")
  expect tab.attribute("Look back at dive 1", "aria-disabled") == "true"
  tab.fire_event("Look back at dive 1", "click")
  expect is_diving(tab) and not is_looking_back(tab)
}

type Exit = escape | back | ballast | air | splash | force | aim | skipper | throw | restart | sail

test "each way out ends looking back, and picking a row leaves the deck alone" {
  set_time_limit(120s)
  tab = open_night(2)
  play(tab, 0, 400, 0, 10)
  for exit in Exit.all {
    (on_deck, aboard) = (load_and_aim(tab), stores(tab))
    pick_row(tab, 1)
    tab.type("Time", "3")
    expect is_looking_back(tab) and load_and_aim(tab) == on_deck and stores(tab) == aboard
    match exit {
      :escape => tab.press_in("Hurry", "escape")
      :back => tab.click("Back to the deck")
      :ballast => tab.click("1 piece")
      :air => tab.type("Air pocket", "395")
      :splash => tab.type("Splash", "50")
      :force => tab.type("Force", "11")
      :aim => tab.click(css("#sea"))
      :skipper => tab.click("Ask the skipper")
      :throw => tab.click("Throw the pod")
      :restart => tab.press("r")
      :sail => tab.click("Night 3")
    }

    expect not is_looking_back(tab)
    if is_diving(tab) { wait(8s) }
  }
}

test "what neither throws nor sails doesn't end looking back" {
  tab = open_night(1)
  for _ in 0..3 { play(tab, 0, 400, 0, 10) }
  pick_row(tab, 2)
  tab.press("t")
  tab.press("h")
  tab.click("Night 1")
  tab.click(css("#sea"))
  tab.click("How to play")
  tab.press("escape")
  expect not tab.is_visible("Load this again")
  expect is_looking_back(tab) and tab.is_visible("Out of pods") and log_numbers(tab) == "3 2 1"
}

test "picking a row ends a drag, so that no pod is thrown with its aim hidden" {
  tab = open_phone(1, width: 1280)
  play(tab, 0, 400, 0, 10)
  put_finger(tab, 400.0, 45.0)
  slide_finger(tab, 300.0, 180.0)
  expect tab.is_visible("Let go to throw, or drag out of the water to hold on.")
  tab.press_in("Look back at dive 1", "enter")
  tab.finger_up()
  expect is_looking_back(tab) and stores(tab) == ["2 left", "7 left"]
}

test "looking back at a meal feeds nobody, and costs nothing" {
  tab = open_night(1)
  play(tab, 2, 80, 0, 30)
  tab.click("Start over")
  pick_row(tab, 1)
  tab.type("Time", "0")
  tab.press_in("Time", "end")
  wait(3s)
  tab.press("escape")
  expect stores(tab) == ["3 left", "7 left"] and not tab.is_visible("Supper is served")
  play(tab, 2, 80, 0, 30)
  expect stars(tab) == 3
}

test "a dive is loaded again only if there's ballast for it, and isn't thrown" {
  tab = open_night(7)
  for splash in [100, -180, 100] { play(tab, 3, 95, splash, 40) }
  load(tab, 1, 200, 30, 77)
  on_deck = load_and_aim(tab)
  pick_row(tab, 1)
  tab.click("Load this again")
  expect tab.is_visible("That pod took 3 pieces, and you have 2.")
  expect load_and_aim(tab) == on_deck
    and is_looking_back(tab)
    and stores(tab) == ["2 left", "2 left"]

  tab.click("Start over")
  expect load_and_aim(tab) == on_deck
  pick_row(tab, 2)
  expect tab.texts(css("#refusal")).all(text => text.is_empty())
  tab.click("Load this again")
  expect load_and_aim(tab) == ["1,190 g in all", "95 ml", "180 m left", "40%"]
  expect not is_looking_back(tab) and tab.is_focused("Look back at dive 2")
  expect stores(tab) == ["5 left", "11 left"]
}

test "the last pieces aboard are enough to load a dive again" {
  tab = open_night(3)
  play(tab, 4, 0, 0, 100)
  load(tab, 0, 80, 0, 30)
  pick_row(tab, 1)
  tab.click("Load this again")
  expect load_and_aim(tab) == ["1,270 g in all", "0 ml", "by the boat", "100%"]
}

test "picking a row brings the slider, the readings and the sea into sight together" {
  set_time_limit(240s)
  (width, height) = each((1366, 768), (390, 800), (320, 640), (844, 390))
  tab = open_night(7)
  tab.resize(width, height)
  play(tab, 4, 85, 0, 100)
  at_first = sea_in_page(tab)
  pick_row(tab, 1)
  parts = [css("#sea"), css(".report"), css(".look-back"), css(".readings")]
  expect parts.all(part => is_in_sight(tab, part, width, height))
  boxes = parts.map(part => tab.bounding_box(part))
  expect boxes.all(box => boxes.count(other => other.overlaps(box)) == 1)
  expect sea_in_page(tab) == at_first and not tab.overflows_horizontally(css("html"))

  // The sea stays where it is in the window as looking back ends.
  sea = tab.bounding_box(css("#sea"))
  tab.click("Back to the deck")
  expect tab.bounding_box(css("#sea")) == sea
}
