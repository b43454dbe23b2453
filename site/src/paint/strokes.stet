// Strokes that all the pictures share.
import browser
import math { tau }
import ./frame { Frame, Spot }

pub type Pen = CanvasRenderingContext2D

// Paints the canvas afresh at every frame.
pub fn animate(canvas: HTMLCanvasElement, paint: fn(Pen, Frame)) {
  pen = canvas.get_context("2d") else return
  loop {
    now = await Window.next_frame()
    paint(pen, begin_frame(pen, now))
  }
}

// Gives the canvas a pixel for each of the screen's, and has the pen count in CSS pixels.
// The scenery holds still for someone who has asked for less motion.
fn begin_frame(pen: Pen, now_ms: F64) -> Frame {
  is_still = Window.matches_media("(prefers-reduced-motion: reduce)")
  seconds = if is_still { 0.0 } else { now_ms / 1000.0 }
  canvas = pen.canvas
  frame = Frame { width: F64(canvas.client_width), height: F64(canvas.client_height), seconds }
  ratio = min(window.device_pixel_ratio, 2.0)
  width = (frame.width * ratio).round().to_int_clamped(1, 8192)
  height = (frame.height * ratio).round().to_int_clamped(1, 8192)
  if canvas.width != width { canvas.width = width }
  if canvas.height != height { canvas.height = height }
  pen.set_transform(ratio, 0, 0, ratio, 0, 0)
  pen.clear_rect(0, 0, frame.width, frame.height)
  pen.line_cap = :round
  pen.line_join = :round
  frame
}

// Runs `draw` with the origin at the spot.
pub fn placed(pen: Pen, at: Spot, draw: fn(), scale: F64 = 1.0, turn: F64 = 0.0) {
  pen.save()
  pen.translate(at.x, at.y)
  pen.rotate(turn)
  pen.scale(scale, scale)
  draw()
  pen.restore()
}

// The outline is written as for an SVG path.
pub fn fill(pen: Pen, outline: Str, color: Str) {
  pen.fill_style = color
  pen.fill(Path2D(outline))
}

pub fn stroke(pen: Pen, outline: Str, color: Str, width: F64 = 1.0) {
  pen.stroke_style = color
  pen.line_width = width
  pen.stroke(Path2D(outline))
}

pub fn disc(pen: Pen, x: F64, y: F64, radius: F64, color: Str) {
  pen.fill_style = color
  pen.begin_path()
  pen.arc(x, y, radius, 0, tau)
  pen.fill()
}

// A light that fades to nothing at its radius. `rgb` is three numbers, as in "255 200 90".
pub fn glow(pen: Pen, x: F64, y: F64, radius: F64, rgb: Str, strength: F64) {
  light = pen.create_radial_gradient(x, y, 0, x, y, radius)
  light.add_color_stop(0, "rgb({rgb} / {strength})")
  light.add_color_stop(0.4, "rgb({rgb} / {strength * 0.3})")
  light.add_color_stop(1, "rgb({rgb} / 0)")
  pen.fill_style = light
  pen.fill_rect(x - radius, y - radius, radius * 2.0, radius * 2.0)
}

pub fn label(pen: Pen, text: Str, at: Spot, color: Str, align: CanvasTextAlign = :left) {
  pen.font = "600 12px system-ui, sans-serif"
  pen.text_align = align
  pen.text_baseline = :middle
  pen.fill_style = color
  pen.fill_text(text, at.x, at.y)
}
