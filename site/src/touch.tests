// What fingers do on the sea. The boat is 400 m across on the first night and 640 on the second,
// and the tip of its arrow starts 135 m down.
import test_tabs { BrowserTab, becomes_true, css, wait }
import ./helpers {
  aim, drag_mouse, is_diving, is_in_sight, is_looking_back, load, open_link, open_phone, pick_row,
  play, put_finger, report, sea_color, sea_pixel, slide_finger, stars, stores,
}

with test_tabs

const untouched: List<Text> = ["3 left", "9 left"]
const first_aim: List<Text> = ["by the boat", "30%"]

fn scrolled(tab: BrowserTab) -> F64 { -tab.bounding_box(css("html")).y }

fn scroll_to_top(tab: BrowserTab) { tab.scroll_by(css("#force"), 0.0, -2000.0) }

test "a pinch around the hatchetfish neither throws nor aims" {
  tab = open_phone(2)
  put_finger(tab, 580.0, 505.0)
  put_finger(tab, 780.0, 505.0, finger: 2)
  slide_finger(tab, 400.0, 505.0)
  slide_finger(tab, 960.0, 505.0, finger: 2)
  tab.finger_up()
  tab.finger_up(finger: 2)
  expect stores(tab) == untouched and aim(tab) == first_aim
}

test "a swipe up from the deep water scrolls the page, and neither throws nor aims" {
  tab = open_phone(2)
  (x, y) = sea_pixel(tab, 600.0, 900.0)
  tab.finger_down(css("#sea"), x, y)
  tab.finger_move(css("#sea"), x, y - 150.0)
  tab.finger_up()
  expect stores(tab) == untouched and aim(tab) == first_aim and scrolled(tab) > 100.0
}

test "on a small phone that's on its side, swiping up reaches the throw button with every pod" {
  tab = open_phone(2, width: 568, height: 280)
  for _ in 0..10 {
    if is_in_sight(tab, "Throw the pod", 568, 280) { break }
    top = scrolled(tab)
    tab.finger_down(css("html"), 100.0, top + 250.0)
    tab.finger_move(css("html"), 100.0, top + 130.0)
    tab.finger_up()
  }

  expect stores(tab) == untouched and is_in_sight(tab, "Throw the pod", 568, 280)
}

test "a tap aims, a second finger ends a drag, and the handle alone throws" {
  set_time_limit(120s)
  first_to_lift = each(1, 2)
  tab = open_phone(2)
  tab.click("3 pieces")
  tab.type("Air pocket", "100")
  scroll_to_top(tab)
  put_finger(tab, 540.0, 800.0)
  tab.finger_up()
  expect aim(tab) == ["100 m left", "100%"] and stores(tab) == untouched

  put_finger(tab, 540.0, 450.0)
  slide_finger(tab, 600.0, 270.0)
  put_finger(tab, 200.0, 700.0, finger: 2)
  tab.finger_up(finger: first_to_lift)
  tab.finger_up(finger: 3 - first_to_lift)
  expect aim(tab) == ["40 m left", "60%"] and stores(tab) == untouched

  put_finger(tab, 600.0, 270.0)
  slide_finger(tab, 800.0, 112.5)
  expect aim(tab) == ["160 m right", "25%"]
  tab.finger_up()
  expect becomes_true(20s, () => not is_diving(tab))
  expect report(tab) == "The hatchetfish ate it at 497 m."
  expect stars(tab) == 3
}

test "a second finger doesn't throw, and nor does a touch that's interrupted" {
  tab = open_phone(1, width: 1280)
  put_finger(tab, 400.0, 135.0)
  slide_finger(tab, 300.0, 180.0)
  put_finger(tab, 600.0, 400.0, finger: 2)
  slide_finger(tab, 630.0, 440.0, finger: 2)
  tab.finger_up(finger: 2)
  expect aim(tab) == ["100 m left", "40%"]
  tab.finger_up()
  expect stores(tab) == ["3 left", "7 left"]

  put_finger(tab, 300.0, 180.0)
  slide_finger(tab, 400.0, 135.0)
  tab.cancel_touch()
  expect stores(tab) == ["3 left", "7 left"]

  put_finger(tab, 400.0, 135.0)
  slide_finger(tab, 300.0, 180.0)
  tab.finger_up()
  expect stores(tab) == ["2 left", "5 left"]
}

// A test's mouse can't click while its button is held, so a finger does the dragging.
test "a context menu ends a drag wherever it's opened, and the next drag throws" {
  tab = open_phone(1, width: 1280)
  put_finger(tab, 400.0, 135.0)
  slide_finger(tab, 300.0, 180.0)
  expect tab.is_visible("Let go to throw, or drag out of the water to hold on.")
  tab.right_click(each(css("#sea"), css("#trace"), css("h1"), "Hurry"))
  tab.finger_up()
  expect stores(tab) == ["3 left", "7 left"]
  drag_mouse(tab)
  tab.pointer_up()
  expect stores(tab) == ["2 left", "5 left"]
}

test "fingers don't end a mouse's drag" {
  tab = open_phone(1, width: 1366, height: 768)
  tab.point_at(css("#sea"), 300.0, 400.0)
  tab.pointer_down()
  tab.point_at(css("#sea"), 360.0, 400.0)
  expect aim(tab) == ["150 m right", "100%"]
  put_finger(tab, 300.0, 800.0)
  put_finger(tab, 900.0, 800.0, finger: 2)
  tab.finger_up()
  tab.finger_up(finger: 2)
  expect aim(tab) == ["150 m right", "100%"] and stores(tab) == ["3 left", "7 left"]
  tab.pointer_up()
  expect stores(tab) == ["2 left", "5 left"]
}

test "there's a handle, and a tap aims, only while a pod can be thrown" {
  tab = open_phone(1)
  load(tab, 0, 400, 0, 100)
  tab.click("Throw the pod")
  expect not tab.is_visible(css("#handle"))
  scroll_to_top(tab)
  put_finger(tab, 540.0, 200.0)
  tab.finger_up()
  expect is_diving(tab) and aim(tab) == ["by the boat", "100%"]
  expect becomes_true(20s, () => not is_diving(tab))
  expect report(tab).starts_with("It floated back up from 158 m") and tab.is_visible(css("#handle"))
  play(tab, 2, 80, 0, 30)
  expect stars(tab) == 2 and not tab.is_visible(css("#handle"))
}

test "the handle is at least 44 pixels across, and lies whole on the sea, over the arrow's tip" {
  set_time_limit(120s)
  (width, height) = each((320, 640), (390, 800), (844, 390), (1366, 768))

  // The fifth night's boat is the nearest to an edge, at 250 m.
  tab = open_phone(5, width: width, height: height)
  for (splash, force) in [(0, 30), (200, 100), (-200, 10)] {
    tab.type("Splash", "{splash}")
    tab.type("Force", "{force}")
    wait(400ms)
    (across, depth) = (F64(250 + splash), 4.5 * F64(force))
    (x, y) = sea_pixel(tab, across, depth)
    (sea, handle) = (tab.bounding_box(css("#sea")), tab.bounding_box(css("#handle")))
    expect tab.is_visible(css("#handle")) and min(handle.width, handle.height) >= 44.0
    expect (handle.y + handle.height / 2.0 - sea.y - y).abs() < 0.5
    expect (handle.x + handle.width / 2.0 - sea.x - max(x, handle.width / 2.0)).abs() < 0.5
    expect sea_color(tab, across, depth - 3.0).r > 200
  }
}

test "the prompt and the help say to drag the handle, which a mouse alone doesn't get" {
  by_handle = "Drag the arrow's round handle to aim, and let go to throw."
  phone = open_phone(2)
  expect report(phone) == by_handle
  phone.click("How to play")
  expect phone.has_text(css(".help"), "drag the round handle at the arrow's tip")

  desktop = open_link("/", browser: "desktop")
  expect report(desktop) == "Drag in the water to aim, and let go to throw."
  expect not desktop.is_visible(css("#handle"))
  desktop.tap(css("h1"))
  expect report(desktop) == by_handle and desktop.is_visible(css("#handle"))
}

test "a touch of the handle only aims, and letting it go above the water keeps the pod" {
  tab = open_phone(2)
  put_finger(tab, 680.0, 135.0)
  tab.finger_up()
  expect aim(tab) == ["40 m right", "30%"] and stores(tab) == untouched
  put_finger(tab, 680.0, 135.0)
  slide_finger(tab, 680.0, -60.0)
  expect report(tab) == "Let go here to keep the pod."
  tab.finger_up()
  expect stores(tab) == untouched
}

test "looking back has no handle, outlasts a swipe and a pinch, and ends with a tap" {
  tab = open_phone(2)
  play(tab, 0, 400, 0, 70)
  pick_row(tab, 1)
  expect not tab.is_visible(css("#handle"))
  put_finger(tab, 640.0, 315.0)
  slide_finger(tab, 640.0, 450.0)
  tab.finger_up()
  put_finger(tab, 500.0, 500.0)
  put_finger(tab, 700.0, 500.0, finger: 2)
  slide_finger(tab, 900.0, 500.0, finger: 2)
  tab.finger_up(finger: 2)
  tab.finger_up()
  expect is_looking_back(tab) and aim(tab) == ["by the boat", "70%"]
  put_finger(tab, 540.0, 800.0)
  tab.finger_up()
  expect not is_looking_back(tab) and tab.is_visible(css("#handle"))
  expect aim(tab) == ["100 m left", "100%"] and stores(tab) == ["2 left", "9 left"]
}

// With the force at 70%, the handle is 315 m down. The briefing is outside the sea.
table Place     | across: F64 | depth: F64 {
  handle        | 640.0       | 315.0
  beside_handle | 770.0       | 315.0
  deep_water    | 300.0       | 800.0
  briefing      | 900.0       | -260.0
}

table Stroke | across: F64 | deeper: F64 {
  still      | 0.0         | 0.0
  up         | 0.0         | -180.0
  down       | 0.0         | 120.0
  sideways   | -150.0      | 0.0
}

// When another finger is on the screen, as the first makes its stroke.
type Company = from_before | in_passing | to_the_end

fn gesture(tab: BrowserTab, start: Place, stroke: Stroke, other: (Company, Place)?) {
  if other is some((:from_before, place)) { put_finger(tab, place.across, place.depth, finger: 2) }
  put_finger(tab, start.across, start.depth)
  if other is some((:in_passing, place)) {
    put_finger(tab, place.across, place.depth, finger: 2)
    tab.finger_up(finger: 2)
  }

  if stroke != :still {
    slide_finger(tab, start.across + stroke.across, start.depth + stroke.deeper)
  }

  if other is some((:to_the_end, place)) { put_finger(tab, place.across, place.depth, finger: 2) }
  tab.finger_up()
  if other is some((company, _)) and company != :in_passing { tab.finger_up(finger: 2) }
}

test "of all that fingers do, only a lone drag of the handle throws, and only it or a tap aims" {
  set_time_limit(240s)
  start = each(Place.handle, :beside_handle, :deep_water)
  var others: List<(Company, Place)?> = [none]
  for company in Company.all {
    for place in [Place.handle, :deep_water, :briefing] {
      if place != start { others.push((company, place)) }
    }
  }

  tab = open_phone(2)
  for other in others {
    for stroke in Stroke.all {
      tab.press("r")
      tab.type("Splash", "0")
      tab.type("Force", "70")
      scroll_to_top(tab)
      gesture(tab, start, stroke, other)

      is_handle_drag = start == :handle and stroke != :still
      throws = is_handle_drag and other is none
      expect stores(tab) == if throws { ["2 left", "7 left"] } else { untouched }

      // A second finger ends a drag where it has got to.
      aims = match other {
        none => is_handle_drag or (start != :handle and stroke == :still)
        some((company, _)) => is_handle_drag and company == :to_the_end
      }

      expect (aim(tab) != ["by the boat", "70%"]) == aims
    }
  }
}
