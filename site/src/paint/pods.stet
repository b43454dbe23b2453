// The pod, from the aim to whatever becomes of it.
import browser
import math { pi, tau }
import ../playback { Playback, toss_ticks }
import ../rules/chart { Plan }
import ../rules/plunge { Point, Throw }
import ../rules/pod { Pod, most_air }
import ../rules/sea { Depth }
import ./arrow
import ./forecast { doomed_color }
import ./frame { Frame, Spot, scatter }
import ./strokes { Pen, disc, fill, glow, placed, stroke }

pub const pod_color = "#ff9f43"

// The air pocket is a bubble on top, which shrinks with depth. The ballast hangs underneath.
fn paint_pod(pen: Pen, frame: Frame, pod: Pod, depth: Depth, at: Spot, turn: F64 = 0.0) {
  placed(pen, at, scale: frame.scale(), turn: turn, () => {
    glow(pen, 0.0, 0.0, 34.0, "255 190 90", 0.55)
    bubble = 13.0 * (F64(pod.squeezed_air(depth)) / F64(most_air * 1000)).sqrt()
    disc(pen, 0.0, -6.0 - bubble * 0.8, bubble, "rgb(214 244 255 / 0.85)")
    disc(pen, -bubble * 0.35, -6.0 - bubble * 1.15, bubble * 0.25, "#ffffff")
    for piece in 0..pod.ballast {
      fill(pen, "M-3 {8.0 + 3.6 * F64(piece)} h6 l1 2.6 h-8Z", "#b3bfd9")
    }

    disc(pen, 0.0, 0.0, 7.5, pod_color)
    stroke(pen, "M-6.5 0 h13", "#fff1d6", width: 2.0)
  })
}

// A point on the arc from the deck to the splash. A harder throw goes higher, and so falls faster.
fn toss(frame: Frame, boat: Int, throw: Throw, share: F64) -> Spot {
  deck = Spot {
    x: frame.x(F64(boat)) - 30.0 * frame.scale(),
    y: frame.surface() - 34.0 * frame.scale(),
  }

  height = frame.surface() * (0.2 + 0.005 * F64(throw.force))
  Spot {
    x: deck.x + (frame.x(F64(throw.splash)) - deck.x) * share,
    y: deck.y + (frame.surface() - deck.y) * share - height * 4.0 * share * (1.0 - share),
  }
}

pub fn paint_aim(pen: Pen, frame: Frame, boat: Int, plan: Plan, has_handle: Bool) {
  Plan { pod, throw } = plan
  for dot in 1..=14 {
    spot = toss(frame, boat, throw, F64(dot) / 14.0)
    disc(pen, spot.x, spot.y, 1.6, "rgb(255 255 255 / 0.8)")
  }

  arrow.paint(pen, frame, throw, has_handle)
  paint_pod(pen, frame, pod, 0, toss(frame, boat, throw, 0.0))
}

pub fn paint_wake(pen: Pen, frame: Frame, path: [Point], color: Str) {
  pen.begin_path()
  for tick in 0..path.size by 2 {
    spot = frame.spot(path[tick])
    pen.line_to(spot.x, spot.y)
  }

  pen.stroke_style = color
  pen.line_width = 1.5
  pen.stroke()
}

pub fn paint_dive(pen: Pen, frame: Frame, boat: Int, playback: Playback) {
  dive = playback.dive
  if playback.clock < 0.0 {
    share = 1.0 + playback.clock / toss_ticks
    paint_pod(pen, frame, dive.pod, 0, toss(frame, boat, dive.throw, share), turn: tau * share)
    return
  }

  paint_wake(pen, frame, playback.path(), "rgb(255 225 170 / 0.6)")
  paint_splash(pen, frame, dive.throw, playback.seconds_since(0))
  doom = playback.doomed_at()
  if doom is some(tick) {
    paint_flash(pen, frame.spot(dive.path[tick]), playback.seconds_since(tick))
  }

  paint_pod_or_fate(pen, frame, playback)

  // It goes on top, since at its own tick the pod is in the same place.
  if doom is some(tick) { paint_cross(pen, frame.spot(dive.path[tick])) }
}

fn paint_pod_or_fate(pen: Pen, frame: Frame, playback: Playback) {
  dive = playback.dive
  (at, depth) = (frame.spot(playback.point()), playback.point().depth())
  seconds = playback.seconds_since(dive.last_tick())
  if seconds < 0.0 {
    paint_pod(pen, frame, dive.pod, depth, at, turn: 0.15 * (playback.clock * 0.08).sin())
    return
  }

  match dive.ending {
    :eaten(_) | :lost(:dissolved) => paint_crumbs(pen, frame, at, seconds)
    :lost(:surfaced) => paint_gull(pen, frame, dive.pod, at, seconds)
    :lost(:sank) => paint_pod(pen, frame, dive.pod, depth, at, turn: min(seconds * 3.0, 1.3))
    :lost(:swept_away) => return
  }
}

fn paint_splash(pen: Pen, frame: Frame, throw: Throw, seconds: F64) {
  if seconds > 1.0 { return }
  strength = (0.5 + F64(throw.force) / 100.0) * frame.scale()
  for drop in 0..18 {
    x = frame.x(F64(throw.splash)) + (scatter(drop, 21) - 0.5) * 70.0 * seconds * strength
    height = (15.0 + 35.0 * scatter(drop, 22)) * strength * (seconds * pi).sin()
    disc(pen, x, frame.surface() - height, 1.8, "rgb(235 250 255 / {1.0 - seconds})")
  }
}

// There's a flash as the pod passes its point of no return, and a cross is left there.
pub fn paint_flash(pen: Pen, at: Spot, seconds: F64) {
  if seconds < 1.0 {
    glow(pen, at.x, at.y, 20.0 + 60.0 * seconds, "255 70 70", 1.0 - seconds)
  }
}

pub fn paint_cross(pen: Pen, at: Spot) {
  stroke(pen, "M{at.x - 6.0} {at.y - 6.0} l12 12 m0 -12 l-12 12", doomed_color, width: 3.0)
}

fn paint_crumbs(pen: Pen, frame: Frame, at: Spot, seconds: F64) {
  fade = max(1.0 - seconds / 1.6, 0.0)
  glow(pen, at.x, at.y, 70.0 * frame.scale(), "255 220 140", 0.7 * fade)
  for crumb in 0..22 {
    angle = tau * scatter(crumb, 23)
    distance = (15.0 + 45.0 * scatter(crumb, 24)) * seconds.sqrt() * frame.scale()
    (x, y) = (at.x + distance * angle.cos(), at.y + distance * angle.sin())
    disc(pen, x, y, 1.8, "rgb(255 214 130 / {fade})")
  }
}

// It swoops down for a pod that has floated, and carries it off.
fn paint_gull(pen: Pen, frame: Frame, pod: Pod, at: Spot, seconds: F64) {
  past = seconds - 0.7
  beak = Spot { x: at.x + 150.0 * past, y: at.y - frame.surface() * 1.6 * past * past }
  paint_pod(pen, frame, pod, 0, if past < 0.0 { at } else { beak })
  placed(pen, Spot { x: beak.x - 8.0, y: beak.y - 14.0 }, scale: frame.scale(), () => {
    wing = 10.0 * (seconds * 13.0).sin()
    stroke(pen, "M-22 {wing - 8.0} Q-10 -14 0 0 Q8 -16 20 {wing - 10.0}", "#f4f6fb", width: 3.0)
    stroke(pen, "M-8 1 L8 3", "#ffffff", width: 6.0)
    stroke(pen, "M11 4 l4 3", "#ffc857", width: 2.2)
  })
}
