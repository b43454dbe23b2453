// Marks on the sea that show what a pod will do at each depth.
import browser
import ../rules/animal { reach_across }
import ../rules/chart { Chart }
import ../rules/pod { Forecast }
import ../rules/sea { Sea, seabed }
import ./frame { Frame, Spot }
import ./strokes { Pen, label, stroke }

pub const resting_color = "#ffc857"
pub const doomed_color = "#ff6b66"
pub const rising_color = "#8fe3ff"
pub const sinking_color = "#c9a7ff"

pub fn paint(pen: Pen, frame: Frame, chart: Chart, forecast: Forecast, sunk_pod: Spot?) {
  paint_lines(pen, frame, forecast)
  paint_gauge(pen, frame, chart.sea, forecast)
  for depth in forecast.resting_depths {
    name_line(pen, frame, chart, sunk_pod, depth, -10.0, resting_label(depth), resting_color)
  }

  if forecast.no_return is some(depth) {
    name_line(pen, frame, chart, sunk_pod, depth, 12.0, no_return_label(depth), doomed_color)
  }
}

fn resting_label(depth: Int) -> Text { "settles at {depth} m" }

fn no_return_label(depth: Int) -> Text {
  if depth == 0 { "too heavy" } else { "no return from {depth} m" }
}

expect resting_label(371) == "settles at 371 m"
expect no_return_label(555) == "no return from 555 m" and no_return_label(0) == "too heavy"

// The name goes `drop` pixels below the line's right end, or its left if something's in the way.
fn name_line(
  pen: Pen,
  frame: Frame,
  chart: Chart,
  sunk_pod: Spot?,
  depth: Int,
  drop: F64,
  text: Str,
  color: Str,
) {
  y = frame.y(F64(depth)) + drop
  is_blocked = chart.animals.any(
    animal => frame.x(F64(animal.x + reach_across)) > frame.width - 150.0
      and (frame.y(F64(animal.depth)) - y).abs() < 45.0
  )

  // A pod in the left half would be nearer to the name if it moved.
  is_under_pod = sunk_pod is some(pod)
    and pod.x > max(frame.width - 190.0, frame.width / 2.0)
    and (pod.y - y).abs() < 20.0
  if is_blocked or is_under_pod {
    label(pen, text, Spot { x: 10.0, y }, color)
  } else {
    label(pen, text, Spot { x: frame.width - 26.0, y }, color, align: :right)
  }
}

pub fn paint_lines(pen: Pen, frame: Frame, forecast: Forecast) {
  pen.set_line_dash([7.0, 7.0])
  for depth in forecast.resting_depths {
    stroke(pen, "M0 {frame.y(F64(depth))} h{frame.width}", resting_color, width: 1.5)
  }

  if forecast.no_return is some(depth) {
    top = frame.y(F64(depth))
    haze = pen.create_linear_gradient(0, top, 0, top + frame.height * 0.14)
    haze.add_color_stop(0, "rgb(255 60 70 / 0.22)")
    haze.add_color_stop(1, "rgb(255 60 70 / 0.04)")
    pen.fill_style = haze
    pen.fill_rect(0, top, frame.width, frame.height)
    stroke(pen, "M0 {top} h{frame.width}", doomed_color, width: 1.5)
  }

  pen.set_line_dash(List<F64>())
}

// Arrowheads down the right edge point the way that the pod is pushed, more sharply where the push
// is harder.
fn paint_gauge(pen: Pen, frame: Frame, sea: Sea, forecast: Forecast) {
  for depth in 20..seabed by 30 {
    grams = F64(forecast.pod.lift(sea, depth)) / 1000.0
    point = grams.sign() * min(1.0 + grams.abs().sqrt(), 8.0)
    color = if grams > 0.0 { rising_color } else { sinking_color }
    y = frame.y(F64(depth)) + point / 2.0
    stroke(pen, "M{frame.width - 17.0} {y} l5 {-point} l5 {point}", color, width: 1.5)
  }
}
