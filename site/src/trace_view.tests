// The expected depths and times come from a separate model of the sea, in floating point.
import test_tabs { BrowserTab, wait }
import ./helpers {
  click_on_card, is_red, load, open_night, play, readings, reddest_along, report, sea_color,
  trace_color,
}

with test_tabs

test "before any dive, the readings are for the pod on deck" {
  tab = open_night(3)
  load(tab, 3, 200, 0, 30)
  expect tab.is_visible("Throw a pod, and its depth is traced here.")
  expect readings(tab) == ["0 m", "200.0 ml", "1,190.0 g", "1,237.2 g"]
}

test "too hard a plunge is traced to the seabed, and marked where it was lost" {
  tab = open_night(3)
  play(tab, 2, 140, 0, 85)
  wait(1s)
  expect not tab.is_visible("Throw a pod, and its depth is traced here.")
  expect report(tab)
    == "Its air was squeezed past recovery at 555 m, 2.2 s after the splash. Try a softer throw."

  // The air is 140 ml × 300 / 1,300, and the pod displaces 1.0323 liters at 1,058 g.
  expect readings(tab) == ["1,000 m", "32.3 ml", "1,110.0 g", "1,092.2 g"]

  // The dive takes 12.55 s. The line is blue while the pod has lift, and red once it's lost.
  lifted = trace_color(tab, 1.0, 413.0, 12.55)
  expect lifted.b > 200 and lifted.g > lifted.r
  expect is_red(trace_color(tab, 4.0, 626.0, 12.55))
  expect not is_red(trace_color(tab, 4.0, 700.0, 12.55))

  // The upper right arm of the cross is clear of both lines, on the trace and in the sea.
  expect is_red(trace_color(tab, 2.2 + 0.3, 555.0 - 7.0, 12.55))
  expect is_red(sea_color(tab, 380.0 + 39.5 + 7.5, 555.0 - 7.0))
}

test "the trace doesn't run ahead of the pod, or change with the next pod's load" {
  tab = open_night(3)
  load(tab, 2, 140, 0, 85)
  tab.click("Throw the pod")
  wait(1600ms)
  expect not is_red(trace_color(tab, 4.0, 626.0, 8.0))
  expect report(tab).is_empty()
  load(tab, 0, 400, 0, 10)
  wait(4s)
  expect is_red(trace_color(tab, 4.0, 626.0, 8.0)) and readings(tab)[2] == "1,110.0 g"

  // The next pod has no point of no return, but this one's is still shaded and lined.
  expect trace_color(tab, 7.0, 570.0, 8.0).r > 200 and reddest_along(tab, 555.0) > 150
}

test "the trace shades the depths at which a guest feeds" {
  tab = open_night(2)
  shaded = [460.0, 470.0, 540.0, 550.0].map(depth => trace_color(tab, 1.0, depth, 8.0).a > 0)
  expect shaded == [false, true, true, false]
}

test "the trace has a line every two seconds, on the same scale as a dive" {
  tab = open_night(2)
  lined = [1.0, 2.0, 3.0, 6.0].map(seconds => trace_color(tab, seconds, 750.0, 8.0).a > 0)
  expect lined == [false, true, false, true]
}

test "the trace doesn't shade a thief's depths" {
  tab = open_night(8)
  expect [615.0, 790.0].map(depth => trace_color(tab, 1.0, depth, 8.0).a > 0) == [false, true]
}

test "the trace is violet where the pod outweighs the water" {
  // This pod is too heavy all the way down to 279 m.
  tab = open_night(2)
  load(tab, 2, 20, 0, 10)
  tab.click("Throw the pod")
  wait(3s)
  row = List.filled_by(30, step => trace_color(tab, 0.05 * F64(step), 150.0, 8.0))
  line = row.max_by(color => color.a) else panic("the row has pixels")
  expect line.a > 200 and line.b > 240 and line.r > line.g
}

test "the trace has a line at each of the depths that suit the pod" {
  tab = open_night(2)
  load(tab, 2, 20, 0, 30)
  tab.click("Throw the pod")
  wait(1s)
  lined = [279.0, 370.0, 462.0].map(
    depth => [6.5, 6.7, 6.9].any(seconds => trace_color(tab, seconds, depth, 8.0).r > 200)
  )
  expect lined == [true, false, true]
}

// On the second night, two pieces with each of these amounts of air settle there, and dissolve.
const settlers: List<(Int, F64)> = [(90, 221.0), (75, 233.0), (60, 246.0), (45, 258.0), (30, 270.0)]

fn settle(tab: BrowserTab, settler: Int) { play(tab, 2, settlers[settler].0, 0, 40) }

// Which of the settlers have a line on the trace, near the end of their 25 seconds.
fn traced(tab: BrowserTab) -> List<Bool> {
  wait(400ms)
  settlers.map(((_, depth)) => trace_color(tab, 22.5, depth, 25.0).a > 30)
}

test "the last four dives stay on the trace, even through running out of pods" {
  set_time_limit(120s)
  tab = open_night(2)
  for settler in 0..3 { settle(tab, settler) }
  expect tab.is_visible("Your last few dives stay on the trace, so you can improve on them.")
  expect traced(tab) == [true, true, true, false, false]
  click_on_card(tab, "Try again")
  expect traced(tab) == [true, true, true, false, false]
  settle(tab, 3)
  expect traced(tab) == [true, true, true, true, false]
  settle(tab, 4)
  expect traced(tab) == [false, true, true, true, true]
}

test "a long dive stays whole on the trace after a short one" {
  // The first pod is 950 m down at 11.8 s of its 12.55.
  tab = open_night(3)
  play(tab, 2, 140, 0, 85)
  play(tab, 0, 400, 0, 10)
  wait(400ms)
  expect [11.0, 11.8].map(seconds => trace_color(tab, seconds, 950.0, 12.55).a > 30)
    == [false, true]
}

test "too soft a plunge floats back" {
  tab = open_night(3)
  play(tab, 2, 140, 0, 25)
  expect report(tab) == "It floated back up from 96 m, and a gull took it. Try a harder throw."
}

test "a cross near the seabed is drawn where there are no words" {
  tab = open_night(7)
  (width, height) = each((1366, 768), (390, 800))
  tab.resize(width, height)
  wait(400ms)

  // The grid is faint, and the labels aren't.
  for step in -4..=4 {
    for depth in [960.0, 970.0, 980.0] {
      expect trace_color(tab, 3.4 + 0.07 * F64(step), depth, 8.0).a < 100
    }
  }

  play(tab, 4, 85, 0, 100)
  wait(1s)
  expect is_red(trace_color(tab, 3.4, 970.0, 8.0))
}
