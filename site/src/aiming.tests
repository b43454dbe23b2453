// Aiming and throwing with a mouse. What fingers do is in touch.tests.
import test_tabs { BrowserTab, css, wait }
import ./helpers { aim, drag_mouse, open_night, open_phone, point, sea_pixel, stores }

with test_tabs

const untouched: List<Text> = ["3 left", "7 left"]

fn start_drag() -> BrowserTab {
  tab = open_night(1)
  drag_mouse(tab)
  tab
}

test "a drag aims, and letting go throws" {
  tab = start_drag()
  expect aim(tab) == ["100 m left", "40%"]
  expect tab.is_visible("Let go to throw, or drag out of the water to hold on.")
  point(tab, 1100.0, 800.0)
  expect aim(tab) == ["200 m right", "100%"]
  expect stores(tab) == untouched
  tab.pointer_up()
  expect stores(tab) == ["2 left", "5 left"]
}

test "a mouse drags and throws from the deep water or the handle, even on a touch screen" {
  (is_touch_screen, depth) = each((false, 800.0), (true, 800.0), (true, 135.0))
  tab = if is_touch_screen { open_phone(2) } else { open_night(2) }
  tab.resize(1366, 768)
  (x, y) = sea_pixel(tab, 640.0, depth)
  tab.point_at(css(".sea"), x, y)
  tab.pointer_down()
  tab.point_at(css(".sea"), x + 60.0, y)
  tab.pointer_up()
  expect stores(tab) == ["2 left", "7 left"] and aim(tab)[0] == "90 m right"
}

test "a click only aims, and the aim stays when the pointer moves on" {
  tab = open_night(1)
  point(tab, 450.0, 270.0)
  tab.pointer_down()
  tab.pointer_up()
  point(tab, 300.0, 100.0)
  expect aim(tab) == ["50 m right", "60%"] and stores(tab) == untouched
}

test "a press that moves 11 pixels only aims, and one that moves 13 and back again throws" {
  tab = open_night(1)
  tab.resize(1366, 768)
  tab.point_at(css("#sea"), 300.0, 200.0)
  tab.pointer_down()
  tab.point_at(css("#sea"), 300.0, 211.0)
  tab.pointer_up()
  expect aim(tab) == ["60 m right", "67%"] and stores(tab) == untouched

  tab.point_at(css("#sea"), 300.0, 200.0)
  tab.pointer_down()
  tab.point_at(css("#sea"), 300.0, 213.0)
  tab.point_at(css("#sea"), 300.0, 200.0)
  tab.pointer_up()
  expect aim(tab) == ["60 m right", "62%"] and stores(tab) == ["2 left", "5 left"]
}

test "letting go above the water keeps the pod" {
  tab = start_drag()
  point(tab, 300.0, -60.0)
  expect tab.is_visible("Let go here to keep the pod.")
  tab.pointer_up()
  expect stores(tab) == untouched
}

test "letting go beside the sea keeps the pod" {
  tab = start_drag()
  point(tab, each(-40.0, 1240.0), 180.0)
  expect tab.is_visible("Let go here to keep the pod.")
  tab.pointer_up()
  expect stores(tab) == untouched
}

test "the right button doesn't aim" {
  tab = open_night(1)
  point(tab, 450.0, 270.0)
  tab.right_click(css("#sea"))
  expect aim(tab) == ["by the boat", "30%"]
}

test "leaving the window in the middle of a drag keeps the pod" {
  tab = start_drag()
  tab.hide()
  tab.show()
  tab.pointer_up()
  expect stores(tab) == untouched
}

test "a context menu ends a drag, so the next release keeps the pod" {
  tab = start_drag()
  tab.fire_event(css("#sea"), "contextmenu")
  point(tab, 350.0, 100.0)
  tab.pointer_up()
  expect stores(tab) == untouched
}

test "Escape keeps the pod" {
  tab = start_drag()
  tab.press("escape")
  tab.pointer_up()
  expect stores(tab) == untouched
}

test "a drag that begins during a dive doesn't throw when the dive is over" {
  tab = open_night(1)
  tab.type("Air pocket", "400")
  tab.click("Throw the pod")
  point(tab, 400.0, 20.0)
  tab.pointer_down()
  wait(4s)
  point(tab, 300.0, 180.0)
  tab.pointer_up()
  expect stores(tab) == ["2 left", "5 left"] and tab.is_enabled("Throw the pod")
}

test "a drag whose pod was thrown with the key doesn't throw another" {
  tab = open_night(1)
  tab.type("Air pocket", "400")
  drag_mouse(tab)
  tab.press("t")
  wait(4s)
  tab.pointer_up()
  expect stores(tab) == ["2 left", "5 left"]
  expect tab.has_text(css(".report"), "It floated back up")
}

// What can happen while the mouse's button is held.
type Interruption = throw | hurry | start_over | sail | pause | move_on

test "letting go throws just if the pod that was aimed is still on deck" {
  set_time_limit(120s)
  steps: List<Interruption> = [
    each(:throw, :hurry, :start_over, :sail), each(:pause, :move_on, :start_over),
  ]
  tab = open_night(1)
  tab.type("Air pocket", "400")
  drag_mouse(tab)
  for step in steps {
    match step {
      :throw => tab.press("t")
      :hurry => tab.press("h")
      :start_over => tab.press("r")
      :sail => tab.press_in("Night 2", "enter")
      :pause => wait(3s)
      :move_on => point(tab, 350.0, 100.0)
    }
  }

  is_on_deck = not steps.has(:throw) and not steps.has(:sail)
  held = stores(tab)
  expect tab.is_visible("Let go to throw, or drag out of the water to hold on.") == is_on_deck
  tab.pointer_up()
  expect stores(tab) == if is_on_deck { ["2 left", "5 left"] } else { held }
}
