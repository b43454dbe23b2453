import test_tabs { BrowserTab, TestColor, becomes_true, css, open_blank_tab, wait }
import ./helpers {
  go_to, is_diving, load, log_numbers, open_phone, pick_row, play, put_finger, report, sea_color,
  slide_finger, stars, stores, trace_color,
}

with test_tabs

// A few points of each picture, once the first night's dive is over and the scenery is still.
fn samples(tab: BrowserTab) -> List<TestColor> {
  [0.0, 135.0, 292.0, 600.0, 1000.0].flat_map(depth => [
    sea_color(tab, 620.0, depth),
    trace_color(tab, 2.0, depth, 8.0),
  ])
}

fn win_the_first_night(opens_low: Bool, sizes: [(Int, Int)], browser: Str) -> BrowserTab {
  tab = open_blank_tab(browser: browser)
  tab.set_reduced_motion(true)
  if opens_low { tab.resize(800, 130) }
  go_to(tab, "/")
  wait(400ms)
  tab.resize(1366, 768)
  tab.click("Throw the pod")
  wait(1s)
  for (width, height) in sizes {
    tab.resize(width, height)
    wait(500ms)
  }

  tab.resize(1366, 768)
  expect becomes_true(20s, () => not is_diving(tab))
  wait(3s)
  tab
}

test "a dive outlasts a tiny window, and is then drawn as if there had been none" {
  set_time_limit(120s)
  tab = win_the_first_night(each(false, true), [(800, 130), (800, 60), (100, 100)], "shrunk")
  expect not tab.has_text(css("body"), "Something went wrong.")
  expect report(tab) == "The lanternfish ate it at 292 m." and log_numbers(tab) == "1"
  expect stars(tab) == 3
  expect samples(tab) == samples(win_the_first_night(false, [], "roomy"))
}

type Doing = aiming | dragging | diving | looking_back | reading_the_card | reading_the_help

// The widths are on both sides of each change of layout. At 640 to 960, the sea loses its last room
// between heights of 135 and 100.
const widths = [1, 100, 639, 640, 960, 961, 4000]
const heights = [1, 60, 100, 115, 135, 481]

test "whatever the player is doing, no size of window stops the game or loses the attempt" {
  set_time_limit(240s)
  doing = Doing.all[each(0..Doing.all.size)]
  tab = open_phone(4)
  play(tab, 2, 60, -40, 30)
  match doing {
    :aiming => load(tab, 5, 0, 0, 100)
    :dragging => {
      tab.scroll_by(css("#force"), 0.0, -2000.0)
      put_finger(tab, 560.0, 135.0)
      slide_finger(tab, 600.0, 300.0)
    }
    :diving => {
      load(tab, 3, 45, 0, 10)
      tab.click("Hurry")
      tab.click("Throw the pod")
    }
    :looking_back => pick_row(tab, 1)
    :reading_the_card => play(tab, 3, 100, -160, 20)
    :reading_the_help => tab.click("How to play")
  }

  aboard = stores(tab)
  for height in heights {
    for width in widths {
      tab.resize(width, height)
      wait(200ms)
    }
  }

  tab.resize(390, 800)
  expect becomes_true(30s, () => not is_diving(tab))
  expect not tab.has_text(css("body"), "Something went wrong.") and stores(tab) == aboard
  expect log_numbers(tab) == if doing is :diving | :reading_the_card { "2 1" } else { "1" }
}
