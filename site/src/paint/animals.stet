// The animals in their places, each with a ring that shows how far it reaches.
import browser
import math { tau }
import ../rules/animal { Animal, reach_across, reach_down }
import ./creatures
import ./frame { Frame, Spot }
import ./strokes { Pen, label, placed }

const guest_rgb = "127 240 196"
const thief_rgb = "255 150 110"

fn home(frame: Frame, animal: Animal) -> Spot {
  Spot { x: frame.x(F64(animal.x)), y: frame.y(F64(animal.depth)) }
}

fn radii(frame: Frame) -> Spot {
  Spot { x: frame.x(F64(reach_across)), y: frame.y(F64(reach_down)) - frame.surface() }
}

// Traces this share of the ring, clockwise from its top.
fn trace_ring(pen: Pen, frame: Frame, animal: Animal, share: F64) {
  (center, radius) = (home(frame, animal), radii(frame))
  pen.begin_path()
  pen.ellipse(center.x, center.y, radius.x, radius.y, 0, -tau / 4.0, tau * (share - 0.25))
}

// It faces into the current, where its food will come from.
pub fn paint_waiting(pen: Pen, frame: Frame, animal: Animal, current: Int) {
  rgb = if animal.is_guest() { guest_rgb } else { thief_rgb }
  trace_ring(pen, frame, animal, 1.0)
  pen.fill_style = "rgb({rgb} / 0.08)"
  pen.fill()
  pen.stroke_style = "rgb({rgb} / 0.55)"
  pen.line_width = 1.2
  pen.stroke()

  center = home(frame, animal)
  paint_body(pen, frame, animal, center, if current > 0 { -1.0 } else { 1.0 })

  // The oarfish's body hangs below its ring, so its depth goes to one side.
  aside = if animal.species == :oarfish { -radii(frame).x } else { 0.0 }
  caption = if animal.is_guest() { "{animal.depth} m" } else { "thief" }
  under = Spot { x: center.x + aside, y: center.y + radii(frame).y + 11.0 }
  label(pen, caption, under, "rgb({rgb})", align: :center)
}

// `facing` runs from -1 for left to 1 for right.
fn paint_body(pen: Pen, frame: Frame, animal: Animal, at: Spot, facing: F64) {
  seconds = frame.seconds + F64(animal.x)
  afloat = Spot { x: at.x + 3.0 * (seconds * 0.7).sin(), y: at.y + 2.0 * (seconds * 1.1).sin() }
  placed(pen, afloat, scale: 1.1 * frame.scale(), () => {
    pen.scale(facing, 1)
    creatures.paint(pen, animal.species, seconds)
  })
}
