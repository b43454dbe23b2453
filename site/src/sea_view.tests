import math { tau }
import test_tabs { BrowserTab, TestColor, css, wait }
import ./helpers { is_diving, load, open_night, play, sea_color, sea_pixel }
import ./rules/animal { Animal }
import ./rules/dive { Dive }
import ./rules/nights { nights }
import ./rules/plunge { Throw }
import ./rules/pod { Pod }

with test_tabs

// The barreleye's ring is around 720 m across and 385 m down.
fn is_ring_at(tab: BrowserTab, across: F64, depth: F64, green: Int) -> Bool {
  [-1.0, 0.0, 1.0].any(nudge => sea_color(tab, across + nudge, depth + nudge).g > green)
}

test "a ring is drawn at the edge of an animal's reach, and goes once it's fed" {
  tab = open_night(3)
  expect is_ring_at(tab, 810.0, 385.0, 120) and is_ring_at(tab, 720.0, 345.0, 120)
  expect not is_ring_at(tab, 820.0, 385.0, 120)
  play(tab, 2, 140, 0, 55)
  wait(3s)
  expect not is_ring_at(tab, 810.0, 385.0, 120)
}

test "a guest that has eaten is still drawn where it lives" {
  tab = open_night(2)
  play(tab, 3, 100, 160, 25)
  wait(3s)
  expect tab.is_visible("Supper is served") and sea_color(tab, 675.0, 512.0).r > 150
}

// In a separate model, this pod is at (456, 417) four seconds after the splash. It enters the ring
// at 10.8 s, and so is eaten at 13.3 s.
test "the pod is drawn where it is, and the ring fills clockwise as it stays" {
  tab = open_night(3)
  load(tab, 2, 140, 0, 55)
  tab.click("Throw the pod")
  wait(4700ms)
  expect [413.0, 417.0, 421.0].any(depth => sea_color(tab, 456.0, depth).r == 255)
  expect not is_ring_at(tab, 810.0, 385.0, 220)
  wait(8250ms)
  expect is_ring_at(tab, 810.0, 385.0, 220) and not is_ring_at(tab, 642.0, 365.0, 220)
}

// Whether the ring is bright at this share of the way around, clockwise from the top. It looks at
// the ring's strongest color alone, since the pod's glow can tint the others.
fn is_filled_at(tab: BrowserTab, animal: Animal, share: F64) -> Bool {
  across = F64(animal.x) + 90.0 * (tau * share).sin()
  color = sea_color(tab, across, F64(animal.depth) - 40.0 * (tau * share).cos())
  if animal.is_guest() { color.g > 220 } else { color.r > 245 }
}

test "each ring fills over its own animal's wait, and the pod is eaten as it closes" {
  set_time_limit(120s)

  // The gulper eel, the thief, a lanternfish, the barreleye and the vampire squid.
  (night, pieces, air, splash, force, patience) = each(
    (6, 2, 10, -120, 70, 1500ms),
    (5, 2, 65, 0, 30, 1500ms),
    (1, 2, 80, 0, 30, 2000ms),
    (3, 2, 140, -120, 55, 2500ms),
    (7, 4, 140, -160, 20, 3000ms),
  )
  chart = nights[night - 1]
  dive = Dive(
    chart.sea,
    chart.animals,
    Pod { ballast: pieces, air },
    Throw { splash: chart.boat + splash, force },
  )
  :eaten(diner) = dive.ending else panic("each of these pods is eaten")
  tab = open_night(night)
  load(tab, pieces, air, splash, force)
  tab.click("Throw the pod")

  // The pod is in the air for 0.7 s. The clock is then finer, for the last of the stay.
  wait(700ms + Duration.from_ms(dive.last_tick() * 1000 / 60) - patience)
  tab.set_frame_rate(20)
  wait(patience * 3 / 8)
  expect is_filled_at(tab, diner, 0.31) and not is_filled_at(tab, diner, 0.44)
  wait(patience / 2)
  expect is_filled_at(tab, diner, 0.81) and not is_filled_at(tab, diner, 0.94) and is_diving(tab)
  wait(patience / 8 + 100ms)
  expect not is_diving(tab)
}

test "an earlier dive leaves a faint wake in the sea" {
  tab = open_night(2)
  tab.set_reduced_motion(true)
  load(tab, 0, 400, 0, 10)
  wait(400ms)
  water = sea_color(tab, 500.0, 229.0)

  // This pod settles at 229 m, and drifts left.
  play(tab, 2, 80, 0, 30)
  play(tab, 0, 400, 0, 10)
  expect 25 < sea_color(tab, 500.0, 229.0).r - water.r < 60
}

// The brightest pixel of the gauge's arrowhead at this depth, `inset` pixels from the right edge,
// and how far down it is.
fn arrowhead_at(tab: BrowserTab, depth: F64, inset: F64) -> (TestColor, Int) {
  (right, y) = sea_pixel(tab, 1200.0, depth)
  column =
    List.filled_by(13, row => (tab.color_at(css("#sea"), right - inset, y - 6.0 + F64(row)), row))
  column.max_by(((color, _)) => color.b) else panic("the column has pixels")
}

// Whether the arrowhead is blue, for rising, and not violet.
fn is_blue(tab: BrowserTab, depth: F64) -> Bool {
  (tip, _) = arrowhead_at(tab, depth, 12.0)
  tip.g > tip.r
}

// It's 1 if the arrowhead's tip is above both its ends, and -1 if it's below them.
fn heading(tab: BrowserTab, depth: F64) -> Int {
  [left, tip, right] =
    [16.5, 12.0, 7.5].map(inset => arrowhead_at(tab, depth, inset).1) else panic("there are three")
  if tip < min(left, right) { 1 } else if tip > max(left, right) { -1 } else { 0 }
}

test "the gauge shows where the pod rises and where it sinks" {
  tab = open_night(3)
  tab.set_reduced_motion(true)
  load(tab, 2, 140, 0, 55)
  wait(400ms)
  expect [50.0, 320.0, 440.0, 800.0].map(depth => is_blue(tab, depth)) == [true, false, true, false]
  expect [110.0, 320.0, 440.0, 800.0].map(depth => heading(tab, depth)) == [1, -1, 1, -1]
}

test "every arrowhead points up for a pod that floats, and down for one that sinks" {
  (pieces, air, way) = each((0, 400, 1), (5, 0, -1))
  tab = open_night(3)
  tab.set_reduced_motion(true)
  load(tab, pieces, air, 0, 55)
  wait(400ms)
  for depth in 20..1000 by 90 { expect heading(tab, F64(depth)) == way }
}

test "the aiming arrow hangs from the splash, as deep as a drag for that force" {
  tab = open_night(3)
  load(tab, 2, 140, 150, 60)
  wait(400ms)
  expect sea_color(tab, 530.0, 265.0).r > 200 and sea_color(tab, 530.0, 280.0).r < 100
}

test "a layer's arrowhead points the way that it flows" {
  // Each of these layers has one arrowhead, 80 pixels in and 70% of the way down the layer.
  (night, depth, flows_right) = each((3, 231.0, true), (2, 382.0, false))
  tab = open_night(night)
  (_, y) = sea_pixel(tab, 0.0, depth)
  (left, right) =
    (tab.color_at(css("#sea"), 78.0, y - 0.5), tab.color_at(css("#sea"), 81.5, y - 0.5))
  expect (right.r > left.r) == flows_right
}

test "the report of a pod that sank doesn't hide it" {
  tab = open_night(7)
  (width, height) = each((390, 800), (1366, 768))
  tab.resize(width, height)
  play(tab, 4, 85, 0, 100)
  expect tab.has_text(css(".report"), "past recovery at 970 m, 3.4 s after the splash.")
  expect not tab.bounding_box(css(".report")).overlaps(tab.bounding_box(css("#sea")))
}

// Where the sea and the stores are, measured from the title so that scrolling is left out.
fn layout(tab: BrowserTab) -> List<(F64, F64)> {
  top = tab.bounding_box(css("h1")).y
  tab.bounding_boxes(css("#sea, .stores")).map(box => (box.y - top, box.height))
}

test "in any window, a report is clear of both pictures, and nothing moves as it comes and goes" {
  set_time_limit(120s)
  (width, height) = each((320, 640), (390, 800), (800, 1100), (844, 390), (961, 600), (1366, 768))
  tab = open_night(8)
  tab.resize(width, height)
  at_first = layout(tab)

  // This pod's report is as long as any that a search of the last two nights found.
  load(tab, 4, 235, 120, 100)
  tab.click("Hurry")
  tab.click("Throw the pod")
  expect layout(tab) == at_first
  wait(8s)
  expect tab.has_text(css(".report"), "less than 0.1 s after the splash. It was beside the oarfish")
  expect tab.has_text(css(".report"), "needed. No throw of this load would have fed a guest.")
  expect layout(tab) == at_first
  report = tab.bounding_box(css(".report"))
  expect tab.bounding_boxes(css("canvas, .bench")).all(box => not box.overlaps(report))

  // Side by side, the two pictures have the same depths.
  (sea, trace) = (tab.bounding_box(css("#sea")), tab.bounding_box(css("#trace")))
  expect width < 961 or (sea.y, sea.height) == (trace.y, trace.height)
}

// The columns of the sea's canvas that have red words in them, just under the line at 970 m.
fn red_columns(tab: BrowserTab) -> List<F64> {
  (width, y) = sea_pixel(tab, 1200.0, 970.0)
  List.filled_by(130, step => width * F64(step) / 130.0).filter(x => {
    color = tab.color_at(css("#sea"), x, y + 13.0)
    color.r > 200 and color.g < 130
  })
}

test "on a phone, a sunk pod doesn't lie on the red line's label" {
  set_time_limit(120s)
  splash = each(0, -200, 200)
  tab = open_night(7)
  tab.resize(each(390, 320), 800)
  play(tab, 4, 85, splash, 100)
  wait(1s)
  throw = Throw { splash: nights[6].boat + splash, force: 100 }
  dive = Dive(nights[6].sea, nights[6].animals, Pod { ballast: 4, air: 85 }, throw)
  (pod, _) = sea_pixel(tab, F64(dive.path[dive.last_tick()].x) / 1000.0, 1000.0)
  columns = red_columns(tab)
  expect dive.ending == :lost(:sank) and columns.size > 10
  expect columns.all(x => (x - pod).abs() > 14.0)
}
