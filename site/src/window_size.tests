import test_tabs { BrowserTab, TestColor, becomes_true, css, open_blank_tab, wait }
import ./helpers { is_diving, log_numbers, report, sea_color, trace_color }

with test_tabs

// A few points of each picture, once the first night's dive is over and the scenery is still.
fn samples(tab: BrowserTab) -> List<TestColor> {
  [0.0, 135.0, 292.0, 600.0, 1000.0].flat_map(depth => [
    sea_color(tab, 620.0, depth),
    trace_color(tab, 2.0, depth, 8.0),
  ])
}

fn win_the_first_night(opens_low: Bool, sizes: [(Int, Int)], browser: Str) -> BrowserTab {
  tab = open_blank_tab(browser: browser)
  tab.set_reduced_motion(true)
  if opens_low { tab.resize(800, 130) }
  tab.visit("/")
  tab.set_frame_rate(5)
  wait(400ms)
  tab.resize(1366, 768)
  tab.click("Throw the pod")
  wait(1s)
  for (width, height) in sizes {
    tab.resize(width, height)
    wait(500ms)
  }

  tab.resize(1366, 768)
  expect becomes_true(20s, () => not is_diving(tab))
  wait(3s)
  tab
}

test "a dive outlasts a tiny window, and is then drawn as if there had been none" {
  set_time_limit(120s)
  tab = win_the_first_night(each(false, true), [(800, 130), (800, 60), (100, 100)], "shrunk")
  expect not tab.has_text(css("body"), "Something went wrong.")
  expect report(tab) == "The lanternfish ate it at 292 m." and log_numbers(tab) == "1"
  expect tab.name_of(css(".stars")) == "3 of 3 stars"
  expect samples(tab) == samples(win_the_first_night(false, [], "roomy"))
}
