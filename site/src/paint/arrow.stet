// The arrow that shows a throw's aim, and the room that its handle takes.
import browser
import ../rules/plunge { Throw }
import ./frame { Frame, Spot }
import ./strokes { Pen, label, stroke }

// The arrow is this many meters long for each point of force.
pub const meters_per_force = 4.5

// These are in pixels. sea_view.stet gives the handle its size from here.
pub const handle_radius = 23.0
const gap_beside_tip = 12.0
const gap_beside_handle = handle_radius + 5.0
const force_label_width = 38.0

// How far across the sea the arrow's tip is, and how deep, in meters.
pub fn tip(throw: Throw) -> (F64, F64) { (F64(throw.splash), meters_per_force * F64(throw.force)) }

pub fn paint(pen: Pen, frame: Frame, throw: Throw, has_handle: Bool) {
  (across, depth) = tip(throw)
  (x, y) = (frame.x(across), frame.y(depth))
  outline = "M{x} {frame.surface()} V{y} m-7 -9 l7 9 l7 -9"
  stroke(pen, outline, "rgb(255 255 255 / 0.85)", width: 2.5)

  // The force keeps clear of a handle, on its left if there's no room on the right.
  (gap, align): (F64, CanvasTextAlign) = match has_handle {
    false => (gap_beside_tip, :left)
    true if x + (gap_beside_handle + force_label_width) < frame.width => (gap_beside_handle, :left)
    true => (-gap_beside_handle, :right)
  }

  label(pen, "{throw.force}%", Spot { x: x + gap, y: y - 8.0 }, "#ffffff", align: align)
}
