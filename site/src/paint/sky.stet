// Everything above the water: the dusk, the waves and the boat.
import browser
import ./frame { Frame, Spot, scatter }
import ./strokes { Pen, disc, fill, glow, placed, stroke }

pub fn paint(pen: Pen, frame: Frame) {
  horizon = frame.surface()
  dusk = pen.create_linear_gradient(0, 0, 0, horizon)
  dusk.add_color_stop(0, "#131a3f")
  dusk.add_color_stop(0.55, "#4a3a70")
  dusk.add_color_stop(0.85, "#b8667a")
  dusk.add_color_stop(1, "#f2a678")
  pen.fill_style = dusk
  pen.fill_rect(0, 0, frame.width, horizon + 1.0)
  for star in 0..45 {
    twinkle = 0.55 + 0.35 * (frame.seconds * 1.3 + F64(star) * 2.0).sin()
    (x, y) = (frame.width * scatter(star, 11), horizon * 0.6 * scatter(star, 12))
    disc(pen, x, y, 0.4 + 0.7 * scatter(star, 13), "rgb(255 248 230 / {twinkle})")
  }

  moon = Spot { x: frame.width * 0.88, y: horizon * 0.38 }
  placed(pen, moon, scale: frame.scale(), () => {
    glow(pen, 0.0, 0.0, 46.0, "255 240 210", 0.3)
    fill(pen, "M-2 -13 A13 13 0 1 1 -12 6 A12 12 0 0 0 -2 -13Z", "#fff3d6")
  })
}

fn swell(frame: Frame, x: F64) -> F64 {
  1.6 * (x * 0.045 + frame.seconds * 1.4).sin() + 1.1 * (x * 0.017 - frame.seconds * 0.9).sin()
}

// The waves go on last, so that they lap over the hull.
pub fn paint_waves(pen: Pen, frame: Frame) {
  var crest = ""
  for step in 0..=80 {
    x = frame.width * F64(step) / 80.0
    crest.add("{if step == 0 { "M" } else { "L" }}{x} {frame.surface() - 3.0 + swell(frame, x)}")
  }

  fill(pen, "{crest} V{frame.surface() + 2.0} H0Z", "hsl(190 66% 31%)")
  stroke(pen, crest, "rgb(255 226 200 / 0.65)", width: 1.3)
}

pub fn paint_boat(pen: Pen, frame: Frame, meters: Int) {
  x = frame.x(F64(meters))
  waterline = Spot { x, y: frame.surface() - 2.0 + 0.6 * swell(frame, x) }
  placed(pen, waterline, scale: frame.scale(), turn: 0.025 * (frame.seconds * 1.1).sin(), () => {
    glow(pen, 0.0, 8.0, 90.0, "255 214 140", 0.2)
    stroke(pen, "M-44 -14 L-53 -42 L-34 -14 M-53 -42 v12", "#f0b64d", width: 2.2)
    stroke(pen, "M20 -40 v-21 M13 -53 h14", "#dfe6ee", width: 1.6)
    fill(pen, "M-8 -14 v-15 h12 v-12 h24 l5 12 h5 v15Z", "#eef1f2")
    fill(pen, "M8 -38 h6 v6 h-6Z M16 -38 h10 l2.5 6 H16Z", "#ffbf4d")
    for porthole in 0..4 {
      disc(pen, -1.0 + 10.0 * F64(porthole), -22.0, 2.0, "#2b4766")
    }

    fill(pen, "M-50 -15 H30 L60 -21 Q55 -5 46 2 H-45 Q-50 -4 -50 -15Z", "#c8452f")
    stroke(pen, "M-49 -12 H30 L58 -17.5", "#f7ede0", width: 1.8)
    glow(pen, 20.0, -62.0, 14.0, "255 236 170", 0.9)
  })
}
