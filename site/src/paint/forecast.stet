// Marks on the sea that show what a pod will do at each depth.
import browser
import ../rules/animal { Animal, reach_across }
import ../rules/chart { Chart }
import ../rules/pod { Forecast }
import ../rules/sea { Sea, seabed }
import ./frame { Frame, Spot }
import ./strokes { Pen, label, stroke }

const resting_color = "#ffc857"
pub const doomed_color = "#ff6b66"
pub const rising_color = "#8fe3ff"
pub const sinking_color = "#c9a7ff"

// A line's name takes this many pixels at the right edge, and a sunk pod's middle has to be this
// many more to its left.
const name_room = 150.0
const pod_room = 40.0

// The middle of a ring, or of a sunk pod, is clear of a name from this many pixels above or below.
const ring_clearance = 45.0
const pod_clearance = 20.0

data LineName { text: Text, color: Literal, y: F64 }

pub fn paint(pen: Pen, frame: Frame, chart: Chart, forecast: Forecast, sunk_pod: Spot?) {
  paint_lines(pen, frame, forecast)
  paint_gauge(pen, frame, chart.sea, forecast)
  for name in line_names(frame, forecast) {
    is_crowded = chart.animals.any(animal => is_ring_in_the_way(frame, animal, name.y))
      or (sunk_pod is some(pod) and is_pod_in_the_way(frame, pod, name.y))
    paint_name(pen, frame, name, is_crowded)
  }
}

// A gold line's name goes just above it, and the red line's just below.
fn line_names(frame: Frame, forecast: Forecast) -> List<LineName> {
  var names = List<LineName>()
  for depth in forecast.resting_depths {
    y = frame.y(F64(depth)) - 10.0
    names.push(LineName { text: resting_label(depth), color: resting_color, y })
  }

  if forecast.no_return is some(depth) {
    y = frame.y(F64(depth)) + 12.0
    names.push(LineName { text: no_return_label(depth), color: doomed_color, y })
  }

  names
}

fn resting_label(depth: Int) -> Text { "settles at {depth} m" }

fn no_return_label(depth: Int) -> Text {
  if depth == 0 { "too heavy" } else { "no return from {depth} m" }
}

expect resting_label(371) == "settles at 371 m"
expect no_return_label(555) == "no return from 555 m" and no_return_label(0) == "too heavy"

// The name goes at its line's right end, or at its left if something's in the way.
fn paint_name(pen: Pen, frame: Frame, name: LineName, is_crowded: Bool) {
  if is_crowded {
    label(pen, name.text, Spot { x: 10.0, y: name.y }, name.color)
  } else {
    label(pen, name.text, Spot { x: frame.width - 26.0, y: name.y }, name.color, align: :right)
  }
}

fn is_ring_in_the_way(frame: Frame, animal: Animal, y: F64) -> Bool {
  frame.x(F64(animal.x + reach_across)) > frame.width - name_room
    and (frame.y(F64(animal.depth)) - y).abs() < ring_clearance
}

// A pod in the left half would be nearer to the name if it moved.
fn is_pod_in_the_way(frame: Frame, pod: Spot, y: F64) -> Bool {
  pod.x > max(frame.width - (name_room + pod_room), frame.width / 2.0)
    and (pod.y - y).abs() < pod_clearance
}

pub fn paint_lines(pen: Pen, frame: Frame, forecast: Forecast) {
  pen.set_line_dash([7.0, 7.0])
  for depth in forecast.resting_depths {
    stroke(pen, "M0 {frame.y(F64(depth))} h{frame.width}", resting_color, width: 1.5)
  }

  if forecast.no_return is some(depth) {
    top = frame.y(F64(depth))
    haze = pen.create_linear_gradient(0, top, 0, top + frame.height * 0.14)
    haze.add_color_stop(0, "rgb(255 60 70 / 0.22)")
    haze.add_color_stop(1, "rgb(255 60 70 / 0.04)")
    pen.fill_style = haze
    pen.fill_rect(0, top, frame.width, frame.height)
    stroke(pen, "M0 {top} h{frame.width}", doomed_color, width: 1.5)
  }

  pen.set_line_dash(List<F64>())
}

// Arrowheads down the right edge point the way that the pod is pushed, more sharply where the push
// is harder.
fn paint_gauge(pen: Pen, frame: Frame, sea: Sea, forecast: Forecast) {
  for depth in 20..seabed by 30 {
    grams = F64(forecast.pod.lift(sea, depth)) / 1000.0
    point = grams.sign() * min(1.0 + grams.abs().sqrt(), 8.0)
    color = if grams > 0.0 { rising_color } else { sinking_color }
    y = frame.y(F64(depth)) + point / 2.0
    stroke(pen, "M{frame.width - 17.0} {y} l5 {-point} l5 {point}", color, width: 1.5)
  }
}
