// The layers, their currents and the seabed.
import browser
import ../rules/sea { Layer, Sea, blend_depth, sea_width, seabed }
import ./frame { Frame, Spot, scatter }
import ./strokes { Pen, fill, label, stroke }

const flake_count = 170

pub fn paint(pen: Pen, frame: Frame, sea: Sea) {
  paint_layers(pen, frame, sea)
  paint_moonbeams(pen, frame)
  paint_marine_snow(pen, frame, sea)
  paint_seabed(pen, frame)
  for index, layer in sea.layers {
    paint_legend(pen, frame, layer, sea.layers.get(index + 1)?.top else seabed)
  }
}

// The water darkens slowly with depth, and quickly through each band where it grows denser.
fn paint_layers(pen: Pen, frame: Frame, sea: Sea) {
  shades = pen.create_linear_gradient(0, frame.surface(), 0, frame.y(F64(seabed)))
  shades.add_color_stop(0, shade(0.0))
  for index, layer in sea.layers {
    if index == 0 { continue }
    top = F64(layer.top) / F64(seabed)
    bottom = min(top + F64(blend_depth) / F64(seabed), 1.0)
    step = 0.55 / F64(max(sea.layers.size - 1, 2))
    shades.add_color_stop(top, shade(0.45 * top + step * F64(index - 1)))
    shades.add_color_stop(top, shade(0.45 * top + step * (F64(index) - 0.75)))
    shades.add_color_stop(bottom, shade(0.45 * bottom + step * F64(index)))
  }

  shades.add_color_stop(1, shade(1.0))
  pen.fill_style = shades
  pen.fill_rect(0, frame.surface(), frame.width, frame.height)
}

// From teal at 0 to a blue that's almost black at 1.
fn shade(darkness: F64) -> Text {
  "hsl({190.0 + 42.0 * darkness} 66% {31.0 - 25.0 * darkness.pow(0.8)}%)"
}

fn paint_moonbeams(pen: Pen, frame: Frame) {
  (top, bottom) = (frame.surface(), frame.y(420.0))
  light = pen.create_linear_gradient(0, top, 0, bottom)
  light.add_color_stop(0, "rgb(200 245 255 / 0)")
  light.add_color_stop(0.08, "rgb(200 245 255 / 0.06)")
  light.add_color_stop(1, "rgb(200 245 255 / 0)")
  pen.fill_style = light
  for beam in 0..7 {
    x = frame.width * (0.15 + 0.13 * F64(beam)) + 14.0 * (frame.seconds * 0.3 + F64(beam)).sin()
    width = (12.0 + 34.0 * scatter(beam, 1)) * frame.scale()
    foot = x - (bottom - top) * 0.35
    pen.fill(Path2D("M{x} {top} h{width} L{foot + width * 2.2} {bottom} H{foot}Z"))
  }
}

// Each flake drifts at the true speed of its layer, and is longer where that's faster.
fn paint_marine_snow(pen: Pen, frame: Frame, sea: Sea) {
  pen.fill_style = "#cdeeff"
  for flake in 0..flake_count {
    depth = (scatter(flake, 2) * F64(seabed)).to_int_clamped(5, seabed)
    current = F64(sea.current_at(depth))
    across = scatter(flake, 3) * F64(sea_width) + current * frame.seconds
    x = frame.x(across.floor_mod(F64(sea_width)))
    y = frame.y(F64(depth)) + 2.0 * (frame.seconds * 0.7 + F64(flake)).sin()
    pen.global_alpha = 0.08 + 0.3 * scatter(flake, 4)
    pen.fill_rect(x, y, 1.5 + current.abs() * 0.16 * scatter(flake, 5), 1.4)
  }

  pen.global_alpha = 1
}

fn paint_seabed(pen: Pen, frame: Frame) {
  top = frame.y(F64(seabed))
  var outline = "M0 {frame.height}"
  for bump in 0..=30 {
    outline.add(" L{frame.width * F64(bump) / 30.0} {top + 6.0 * scatter(bump, 6)}")
  }

  fill(pen, "{outline} V{frame.height}Z", "#161a30")
  for stalk in 0..16 {
    (x, height) =
      (frame.width * scatter(stalk, 7), (8.0 + 16.0 * scatter(stalk, 8)) * frame.scale())
    sway = 3.0 * (frame.seconds * 0.8 + F64(stalk)).sin()
    stroke(pen, "M{x} {top + 7.0} q0 {-height / 2.0} {sway} {-height}", "#272b4d", width: 2.0)
    stroke(pen, "M{x + sway} {top + 7.0 - height} v-1", "#7a4a78", width: 3.5)
  }
}

// A layer's density, and an arrowhead for each 12 meters a second of its current.
fn paint_legend(pen: Pen, frame: Frame, layer: Layer, bottom: Int) {
  if layer.top > 0 {
    stroke(pen, "M0 {frame.y(F64(layer.top))} h{frame.width}", "rgb(160 210 255 / 0.1)")
  }

  // It goes below the band where most animals live.
  y = frame.y(F64(layer.top) + 0.7 * F64(bottom - layer.top))
  color = "rgb(205 235 255 / 0.7)"
  label(pen, "{layer.density.with_commas()} g/L", Spot { x: 10.0, y }, color)
  point = 4.0 * F64(layer.current).sign()
  for arrow in 0..layer.current.abs().ceil_div(12) {
    x = 80.0 + 7.0 * F64(arrow) - point / 2.0
    stroke(pen, "M{x} {y - 4.5} l{point} 4 l{-point} 4", color, width: 1.5)
  }
}
