// The depth trace, which has the same depths as the sea beside it, and time running across.
import browser
import ../playback { Playback }
import ../rules/animal { Animal, reach_down }
import ../rules/dive { Dive }
import ../rules/plunge { ticks_per_second }
import ../rules/pod { Forecast }
import ../rules/sea { Sea, seabed }
import ./animals { guest_rgb }
import ./forecast { doomed_color, paint_lines, rising_color, sinking_color }
import ./frame { Frame, Spot }
import ./pods { paint_cross, paint_flash, pod_color }
import ./scene { Scene, earlier_dive_color }
import ./strokes { Pen, disc, label, stroke }

const left_margin = 46.0
const right_margin = 14.0
const axis_color = "rgb(163 177 209 / 0.85)"
const grid_color = "rgb(163 177 209 / 0.12)"

// The time axis starts at this many ticks, and stretches once a dive outlasts it.
const shortest_span = 8 * ticks_per_second

// A line of words is this many pixels high, and the cross's label is at most this wide.
const line_height = 14.0
const doom_label_width = 100.0

// The cross reaches this many pixels from its middle.
const cross_reach = 7.5

data Area { left: F64, top: F64, right: F64, bottom: F64 }

data Axes { frame: Frame, span: Int }

fn Axes.x(self, tick: Int) -> F64 {
  // Nothing is ever drawn beyond the ends of the time axis.
  proved require 0 <= tick <= @span

  left_margin + (@frame.width - left_margin - right_margin) * F64(tick) / F64(@span)
}

fn Axes.spot(self, dive: Dive, tick: Int) -> Spot {
  proved require 0 <= tick <= @span

  Spot { x: @x(tick), y: @frame.spot(dive.path[tick]).y }
}

// The latest dive counts only as far as it has been shown, or the axis would give its ending away.
// One that's being looked back at counts whole, so that the axis holds still.
fn span_of(scene: Scene, is_looking_back: Bool) -> Int {
  longest_earlier = scene.earlier_dives().map(dive => dive.last_tick()).max() else 0
  shown = scene.playback()
  latest = if is_looking_back { shown?.dive.last_tick() } else { shown?.tick() }
  max(shortest_span, max(longest_earlier, latest else 0))
}

pub fn paint(pen: Pen, frame: Frame, scene: Scene, is_looking_back: Bool) {
  playback = scene.playback()
  axes = Axes { frame, span: span_of(scene, is_looking_back) }
  paint_grid(pen, axes)
  for guest in scene.chart.guests() { paint_feeding_depths(pen, frame, guest) }

  pen.save()
  pen.clip(Path2D("M{left_margin} 0 H{frame.width} V{frame.height} H{left_margin}Z"))
  if scene.forecast is some(forecast) { paint_lines(pen, frame, forecast) }
  for dive in scene.earlier_dives() {
    paint_stretch(pen, axes, dive, 0, dive.last_tick(), earlier_dive_color)
  }

  pen.restore()
  shown = playback else return
  paint_depths(pen, axes, scene.chart.sea, shown)
  if shown.doomed_at() is some(tick) and scene.forecast?.no_return is some(depth) {
    paint_point_of_no_return(pen, axes, shown, tick, depth)
  }
}

fn paint_grid(pen: Pen, axes: Axes) {
  frame = axes.frame
  for depth in 0..=seabed by 100 {
    y = frame.y(F64(depth))
    stroke(pen, "M{left_margin} {y} H{frame.width}", grid_color)
    if depth % 200 == 0 {
      text = if depth == 0 { "0 m" } else { "{depth}" }
      label(pen, text, Spot { x: depth_labels(frame).right, y }, axis_color, align: :right)
    }
  }

  for (tick, text) in time_marks(axes.span) {
    (x, bottom) = (axes.x(tick), frame.y(F64(seabed)))
    stroke(pen, "M{x} {frame.surface()} V{bottom}", grid_color)
    y = time_labels(frame).top + line_height / 2.0
    label(pen, text, Spot { x, y }, axis_color, align: :center)
  }
}

fn depth_labels(frame: Frame) -> Area {
  Area {
    left: 0.0,
    top: 0.0,
    right: left_margin - 9.0,
    bottom: frame.y(F64(seabed)) + line_height / 2.0,
  }
}

fn time_labels(frame: Frame) -> Area {
  top = frame.y(F64(seabed)) + 9.0
  Area { left: left_margin, top, right: frame.width, bottom: top + line_height }
}

// The ticks that get a line on a time axis of this span, and their names.
fn time_marks(span: Int) -> List<(Int, Text)> {
  seconds_apart = if span > 12 * ticks_per_second { 5 } else { 2 }
  var marks = List<(Int, Text)>()
  for second in 1..=span / ticks_per_second {
    if second % seconds_apart == 0 { marks.push((second * ticks_per_second, "{second}s")) }
  }

  marks
}

fn paint_feeding_depths(pen: Pen, frame: Frame, guest: Animal) {
  top = frame.y(F64(guest.depth - reach_down))
  pen.fill_style = "rgb({guest_rgb} / 0.1)"
  pen.fill_rect(left_margin, top, frame.width, frame.y(F64(guest.depth + reach_down)) - top)
}

fn paint_stretch(pen: Pen, axes: Axes, dive: Dive, from: Int, to: Int, color: Str) {
  proved require 0 <= from and to <= axes.span

  pen.begin_path()
  for tick in from..=to {
    spot = axes.spot(dive, tick)
    pen.line_to(spot.x, spot.y)
  }

  pen.stroke_style = color
  pen.line_width = 2.5
  pen.stroke()
}

// The line changes color wherever the push on the pod changes direction.
fn paint_depths(pen: Pen, axes: Axes, sea: Sea, playback: Playback) {
  proved require playback.tick() <= axes.span

  var from = 0, color = color_at(sea, playback.dive, 0)
  for tick in 1..=playback.tick() {
    next_color = color_at(sea, playback.dive, tick)
    if next_color == color and tick < playback.tick() { continue }
    paint_stretch(pen, axes, playback.dive, from, tick, color)
    from = tick
    color = next_color
  }

  head = axes.spot(playback.dive, playback.tick())
  disc(pen, head.x, head.y, 4.0, pod_color)
}

fn color_at(sea: Sea, dive: Dive, tick: Int) -> Literal {
  if dive.doomed_at is some(doom) and tick >= doom { return doomed_color }
  if dive.pod.lift(sea, dive.path[tick].depth()) > 0 { rising_color } else { sinking_color }
}

fn paint_point_of_no_return(pen: Pen, axes: Axes, playback: Playback, tick: Int, depth: Int) {
  proved require 0 <= tick <= axes.span

  at = axes.spot(playback.dive, tick)
  paint_flash(pen, at, playback.seconds_since(tick))
  paint_cross(pen, at)

  area = doom_label_area(axes.frame, at)
  (x, align): (F64, CanvasTextAlign) = if area.left > at.x {
    (area.left, :left)
  } else {
    (area.right, :right)
  }

  for row, text in doom_label(depth) {
    label(
      pen,
      text,
      Spot { x, y: area.top + line_height * (F64(row) + 0.5) },
      doomed_color,
      align: align,
    )
  }
}

// The line comes from the upper left and leaves to the lower right, so the words go in one of the
// other corners.
fn doom_label_area(frame: Frame, cross: Spot) -> Area {
  height = 2.0 * line_height
  (left, top) = if cross.x + 12.0 + doom_label_width < frame.width {
    (cross.x + 12.0, max(cross.y - 33.0, frame.surface() + 7.0))
  } else if cross.y + 9.0 + height < frame.y(F64(seabed)) {
    (max(cross.x - 12.0 - doom_label_width, left_margin), cross.y + 9.0)
  } else {
    // Neither corner has room, so they go above it, as far from the line as they can.
    (frame.width - 3.0 - doom_label_width, cross.y - 9.0 - height)
  }

  Area { left, top, right: left + doom_label_width, bottom: top + height }
}

// Wherever the cross is, it, its label and both axes' labels are apart, and all on the canvas.
pub proof fn labels_stay_apart(frame: Frame, at: Spot) {
  require 200.0 <= frame.width <= 10_000.0 and 300.0 <= frame.height <= 10_000.0
  require left_margin <= at.x <= frame.width - right_margin
  require frame.surface() <= at.y <= frame.y(F64(seabed))

  spec cross = Area {
    left: at.x - cross_reach,
    top: at.y - cross_reach,
    right: at.x + cross_reach,
    bottom: at.y + cross_reach,
  }

  spec words = doom_label_area(frame, at)
  spec depths = depth_labels(frame)
  spec times = time_labels(frame)
  claim are_apart(cross, words) and are_apart(cross, depths) and are_apart(cross, times)
  claim are_apart(words, depths) and are_apart(words, times) and are_apart(depths, times)
  claim is_whole(cross, frame) and is_whole(words, frame) and is_whole(times, frame)
}

spec fn are_apart(a: Area, b: Area) -> Bool {
  a.right < b.left or b.right < a.left or a.bottom < b.top or b.bottom < a.top
}

spec fn is_whole(area: Area, frame: Frame) -> Bool {
  0.0 <= area.left and area.right <= frame.width and 0.0 <= area.top and area.bottom <= frame.height
}

fn doom_label(depth: Int) -> List<Text> {
  if depth == 0 { ["too heavy", "to float"] } else { ["past recovery", "at {depth} m"] }
}
