// The expected depths and times come from a separate model of the sea, in floating point.
import test_tabs { BrowserTab, TestColor, css, wait }
import ./helpers { load, open_night, reddest_along, sea_color, throw_and_wait }

with test_tabs

fn readings(tab: BrowserTab) -> List<Text> { tab.texts(css(".readings dd")) }

// `span` is how many seconds the time axis covers, between margins of 46 and 14 pixels.
fn trace_color(tab: BrowserTab, seconds: F64, depth: F64, span: F64) -> TestColor {
  box = tab.bounding_box(css("#trace"))
  x = 46.0 + (box.width - 60.0) * seconds / span
  tab.color_at(css("#trace"), x, box.height * (0.15 + 0.82 * depth / 1000.0))
}

fn is_red(color: TestColor) -> Bool { color.r > 200 and color.g < 130 and color.a > 150 }

test "before any dive, the readings are for the pod on deck" {
  tab = open_night(3)
  load(tab, 3, 200, 0, 30)
  expect tab.is_visible("Throw a pod, and its depth is traced here.")
  expect readings(tab) == ["0 m", "200.0 ml", "1,190.0 g", "1,237.2 g"]
}

test "too hard a plunge is traced to the seabed, and marked where it was lost" {
  tab = open_night(3)
  load(tab, 2, 140, 0, 85)
  throw_and_wait(tab)
  wait(1s)
  expect not tab.is_visible("Throw a pod, and its depth is traced here.")
  expect tab.texts(css(".report"))
    == ["Its air was squeezed past recovery at 555 m, 2.2 s after the splash."]

  // The air is 140 ml × 300 / 1,300, and the pod displaces 1.0323 liters at 1,058 g.
  expect readings(tab) == ["1,000 m", "32.3 ml", "1,110.0 g", "1,092.2 g"]

  // The dive takes 12.55 s. The line is blue while the pod has lift, and red once it's lost.
  lifted = trace_color(tab, 1.0, 413.0, 12.55)
  expect lifted.b > 200 and lifted.g > lifted.r
  expect is_red(trace_color(tab, 4.0, 626.0, 12.55))
  expect not is_red(trace_color(tab, 4.0, 700.0, 12.55))

  // The upper right arm of the cross is clear of both lines, on the trace and in the sea.
  expect is_red(trace_color(tab, 2.2 + 0.3, 555.0 - 7.0, 12.55))
  expect is_red(sea_color(tab, 380.0 + 39.5 + 7.5, 555.0 - 7.0))
}

test "the trace doesn't run ahead of the pod, or change with the next pod's load" {
  tab = open_night(3)
  load(tab, 2, 140, 0, 85)
  tab.click("Throw the pod")
  wait(1600ms)
  expect not is_red(trace_color(tab, 4.0, 626.0, 8.0))
  expect tab.texts(css(".report")).all(text => text.is_empty())
  load(tab, 0, 400, 0, 10)
  wait(4s)
  expect is_red(trace_color(tab, 4.0, 626.0, 8.0)) and readings(tab)[2] == "1,110.0 g"

  // The next pod has no point of no return, but this one's is still shaded and lined.
  expect trace_color(tab, 7.0, 570.0, 8.0).r > 200 and reddest_along(tab, 555.0) > 150
}

test "the trace shades the depths at which a guest feeds" {
  tab = open_night(2)
  shaded = [460.0, 470.0, 540.0, 550.0].map(depth => trace_color(tab, 1.0, depth, 8.0).a > 0)
  expect shaded == [false, true, true, false]
}

test "too soft a plunge floats back" {
  tab = open_night(3)
  load(tab, 2, 140, 0, 25)
  throw_and_wait(tab)
  expect tab.texts(css(".report")) == ["It floated back up from 96 m, and a gull took it."]
}
