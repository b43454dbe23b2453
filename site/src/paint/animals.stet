// The animals in their places, each with a ring that shows how far it reaches.
import browser
import math { tau }
import ../playback { Playback }
import ../rules/animal { Animal, reach_across, reach_down }
import ../rules/sea { Sea }
import ./creatures
import ./frame { Frame, Spot }
import ./strokes { Pen, fill, glow, label, placed }

pub const guest_rgb = "127 240 196"
const thief_rgb = "255 150 110"

fn home(frame: Frame, animal: Animal) -> Spot {
  Spot { x: frame.x(F64(animal.x)), y: frame.y(F64(animal.depth)) }
}

fn radii(frame: Frame) -> Spot {
  // A browser refuses a ring that's inside out, which would stop the game.
  claim if 0.0 <= frame.width <= 1e9 and 0.0 <= frame.height <= 1e9 {
    result.x >= 0.0 and result.y >= 0.0
  }

  Spot { x: frame.x(F64(reach_across)), y: frame.y(F64(reach_down)) - frame.surface() }
}

// Traces this share of the ring, clockwise from its top.
fn trace_ring(pen: Pen, frame: Frame, animal: Animal, share: F64) {
  (center, radius) = (home(frame, animal), radii(frame))
  pen.begin_path()
  pen.ellipse(center.x, center.y, radius.x, radius.y, 0, -tau / 4.0, tau * (share - 0.25))
}

pub fn paint_waiting(pen: Pen, frame: Frame, sea: Sea, animal: Animal, playback: Playback?) {
  rgb = if animal.is_guest() { guest_rgb } else { thief_rgb }
  trace_ring(pen, frame, animal, 1.0)
  pen.fill_style = "rgb({rgb} / 0.08)"
  pen.fill()
  pen.stroke_style = "rgb({rgb} / 0.55)"
  pen.line_width = 1.2
  pen.stroke()

  // The ring fills as the pod stays, and the animal eats when it's full.
  if playback is some(shown) and shown.tick() < shown.dive.last_tick() {
    share = animal.ring_share(shown.path())
    trace_ring(pen, frame, animal, share)
    pen.stroke_style = "rgb({rgb})"
    pen.line_width = 4
    if share > 0.0 { pen.stroke() }
  }

  paint_body(pen, frame, sea, animal, playback)

  center = home(frame, animal)

  // The oarfish's body hangs below its ring, so its depth goes to one side.
  aside = if animal.species == :oarfish { -radii(frame).x } else { 0.0 }
  caption = if animal.is_guest() { "{animal.depth} m" } else { "thief" }
  under = Spot { x: center.x + aside, y: center.y + radii(frame).y + 11.0 }
  label(pen, caption, under, "rgb({rgb})", align: :center)
}

pub fn paint_fed(pen: Pen, frame: Frame, sea: Sea, animal: Animal, playback: Playback?) {
  center = home(frame, animal)
  glow(pen, center.x, center.y, 75.0 * frame.scale(), "255 200 110", 0.35)
  was_diner = playback?.dive.guest() == animal
  paint_body(pen, frame, sea, animal, if was_diner { playback } else { none })
  above = Spot { x: center.x + 30.0 * frame.scale(), y: center.y - 30.0 * frame.scale() }
  placed(
    pen,
    above,
    scale: frame.scale() * (1.0 + 0.12 * (frame.seconds * 4.0).sin()),
    () => fill(pen, "M0 6 C-12 -2 -5 -10 0 -4 C5 -10 12 -2 0 6Z", "#ff8fa3"),
  )
}

// It faces into the current, where its food will come from, and noses toward a pod that lingers.
fn paint_body(pen: Pen, frame: Frame, sea: Sea, animal: Animal, playback: Playback?) {
  facing = if sea.current_at(animal.depth) > 0 { -1.0 } else { 1.0 }
  seconds = frame.seconds + F64(animal.x)
  var at = home(frame, animal)
  if playback is some(shown) {
    (pod, reach, pull) = (frame.spot(shown.point()), radii(frame), interest(animal, shown))
    at.x += pull * ((pod.x - at.x).clamp(-reach.x, reach.x) - 20.0 * facing * frame.scale())
    at.y += pull * (pod.y - at.y).clamp(-reach.y, reach.y)
  }

  at.x += 3.0 * (seconds * 0.7).sin()
  at.y += 2.0 * (seconds * 1.1).sin()
  placed(pen, at, scale: 1.1 * frame.scale(), () => {
    pen.scale(facing, 1)
    creatures.paint(pen, animal.species, seconds)
  })
}

// From 0 to 1. Unlike the pod's stay, this fades gently, so the animal never jumps back to its
// place.
fn interest(animal: Animal, playback: Playback) -> F64 {
  (path, patience) = (playback.path(), animal.species.patience)
  lately = path[max(path.size - patience, 0)..].count(point => animal.is_beside(point))
  fade = (1.0 - playback.seconds_since(playback.dive.last_tick()) / 2.0).clamp(0.0, 1.0)
  (fade * F64(lately) / F64(patience)).powi(2)
}
