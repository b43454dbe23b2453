// A drawing of each species, about 60 pixels long, around the origin and facing right.
import browser
import ../rules/animal { Species }
import ./frame { Spot }
import ./strokes { Pen, disc, fill, glow, placed, stroke }

pub fn paint(pen: Pen, species: Species, seconds: F64) {
  match species {
    :lanternfish => lanternfish(pen, seconds)
    :hatchetfish => hatchetfish(pen, seconds)
    :barreleye => barreleye(pen, seconds)
    :anglerfish => anglerfish(pen, seconds)
    :vampire_squid => vampire_squid(pen, seconds)
    :gulper_eel => gulper_eel(pen, seconds)
    :oarfish => oarfish(pen, seconds)
    :humboldt_squid => humboldt_squid(pen, seconds)
  }
}

fn eye(pen: Pen, x: F64, y: F64, radius: F64, iris: Str = "#eaf6ff") {
  disc(pen, x, y, radius, iris)
  disc(pen, x + radius * 0.15, y, radius * 0.62, "#070b1c")
  disc(pen, x + radius * 0.35, y - radius * 0.3, radius * 0.22, "#ffffff")
}

fn tail(pen: Pen, x: F64, color: Str, seconds: F64) {
  placed(
    pen,
    Spot { x, y: 0.0 },
    turn: 0.25 * (seconds * 6.0).sin(),
    () => fill(pen, "M3 0 L-13 -9 Q-8 0 -13 9Z", color),
  )
}

fn photophore(pen: Pen, x: F64, y: F64, phase: F64) {
  glow(pen, x, y, 6.0, "110 240 255", 0.55 + 0.3 * phase.sin())
  disc(pen, x, y, 1.1, "#d9fdff")
}

fn lanternfish(pen: Pen, seconds: F64) {
  tail(pen, -20.0, "#6f9cc4", seconds)
  fill(pen, "M-3 -8 L1 -17 L10 -9Z M-8 6 L-12 13 L0 8Z", "#6f9cc4")
  fill(pen, "M-22 -2 Q8 -14 24 -7 Q31 -1 26 4 Q10 14 -22 2Z", "#b4d2e8")
  fill(pen, "M-22 -2 Q8 -14 24 -7 Q4 -3 -22 0Z", "#4d76a6")
  stroke(pen, "M27 2 L17 4", "#2b4468")
  eye(pen, 20.0, -2.5, 4.0)
  for light in 0..6 {
    x = -14.0 + 5.2 * F64(light)
    photophore(pen, x, 2.4 + 0.75 * F64(light), seconds * 3.0 + F64(light))
  }
}

fn hatchetfish(pen: Pen, seconds: F64) {
  tail(pen, -19.0, "#8fa6c8", seconds)
  fill(pen, "M-2 -11 L2 -20 L8 -12Z", "#8fa6c8")
  fill(pen, "M-21 -2 L-8 -6 Q8 -18 20 -9 L23 -3 Q22 14 10 18 Q-4 19 -8 4 L-21 2Z", "#dbe6f5")
  fill(pen, "M-21 -2 L-8 -6 Q8 -18 20 -9 Q4 -8 -8 -2Z", "#5d6f9e")
  stroke(pen, "M-3 1 l2 10 M2 0 l1 13 M7 1 v12", "#a9b9d6")
  stroke(pen, "M22 -2 Q17 1 17 8", "#3b4870", width: 1.3)
  eye(pen, 14.0, -6.0, 4.6)
  for light in 0..4 {
    photophore(pen, -1.0 + 4.6 * F64(light), 15.5, seconds * 2.5 + F64(light))
  }
}

fn barreleye(pen: Pen, seconds: F64) {
  tail(pen, -21.0, "#77698a", seconds)
  flap = 3.0 * (seconds * 2.5).sin()
  fill(pen, "M-22 -3 Q-8 -13 6 -11 L9 1 L29 2 Q24 11 4 11 Q-12 10 -22 3Z", "#8d7c98")
  fill(pen, "M4 4 Q-10 {10.0 + flap} -8 {18.0 + flap} Q2 16 4 4Z", "rgb(205 195 230 / 0.75)")
  glow(pen, 15.0, -5.0, 20.0, "120 255 150", 0.5)
  stroke(pen, "M13 0 l1 -5 M19 0 l1 -4", "#27503a", width: 5.0)
  disc(pen, 14.0, -6.0, 3.3, "#8dffa0")
  disc(pen, 20.0, -4.8, 3.0, "#5fe884")
  fill(pen, "M5 -11 Q26 -18 29 2 L8 2Z", "rgb(190 235 255 / 0.28)")
  stroke(pen, "M5 -11 Q26 -18 29 2", "rgb(220 245 255 / 0.8)")
  disc(pen, 25.0, 4.0, 1.0, "#2a2038")
}

fn anglerfish(pen: Pen, seconds: F64) {
  tail(pen, -21.0, "#6d4a66", seconds * 0.6)
  gape = 2.0 * (seconds * 1.5).sin()
  fill(
    pen,
    "M-23 -3 Q-12 -22 8 -17 Q19 -13 21 -5 L4 3 L24 {7.0 + gape} Q14 22 -4 17 Q-16 13 -23 3Z",
    "#86597a",
  )
  fill(pen, "M20 -5 l-1 6 l-2 -4.5 l-2 6 l-2 -4 l-2 4 l-1 -3Z", "#fff6e8")
  fill(pen, "M23 {7.0 + gape} l-1 -7 l-2.5 6 l-2 -6 l-2 5.5 l-2 -4 l-2 4Z", "#fff6e8")
  fill(pen, "M-5 4 L-15 2 Q-15 10 -9 12Z", "#b07fa0")
  eye(pen, 8.0, -9.0, 3.0)
  lure = Spot { x: 31.0 + 2.0 * (seconds * 1.7).sin(), y: -13.0 + 2.0 * (seconds * 2.3).cos() }
  stroke(pen, "M6 -17 Q22 -34 {lure.x} {lure.y}", "#b07fa0", width: 1.4)
  glow(pen, lure.x, lure.y, 22.0, "255 240 150", 0.8)
  disc(pen, lure.x, lure.y, 2.8, "#fffbd9")
}

fn vampire_squid(pen: Pen, seconds: F64) {
  spread = 18.0 + 3.0 * (seconds * 1.8).sin()
  flap = 16.0 + 3.0 * (seconds * 3.6).sin()
  fill(
    pen,
    "M-20 -5 Q-28 {-flap} -17 {-flap} L-12 -8Z M-20 5 Q-28 {flap} -17 {flap} L-12 8Z",
    "#d9566a",
  )
  var cloak = "M0 -9 Q14 -10 24 {-spread}"
  for arm in 1..=4 {
    y = spread * (F64(arm) / 2.0 - 1.0)
    cloak.add(" Q19 {y - spread / 4.0} {28.0 - y.abs() * 0.22} {y}")
  }

  fill(pen, "{cloak} Q14 10 0 9Z", "#8f2340")
  fill(pen, "M4 -9 Q-26 -17 -28 0 Q-26 17 4 9 Q9 0 4 -9Z", "#bd3650")
  eye(pen, -2.0, -1.0, 4.6, iris: "#7fd4ff")
  for arm in 0..=4 {
    y = spread * (F64(arm) / 2.0 - 1.0)
    photophore(pen, 28.0 - y.abs() * 0.22, y, seconds * 2.0 + F64(arm))
  }
}

fn gulper_eel(pen: Pen, seconds: F64) {
  var last = Spot { x: 2.0, y: -3.0 }
  for joint in 1..=22 {
    along = F64(joint)
    next = Spot {
      x: 2.0 - 3.4 * along,
      y: -3.0 + 0.5 * along * (along * 0.42 - seconds * 3.0).sin(),
    }

    stroke(
      pen,
      "M{last.x} {last.y} L{next.x} {next.y}",
      "#6a62a8",
      width: 0.8 + 9.0 * 0.86.pow(along),
    )
    last = next
  }

  glow(pen, last.x, last.y, 13.0, "255 120 190", 0.9)
  jaw = 9.0 + 4.0 * (seconds * 1.3).sin()
  fill(pen, "M2 -3 L33 -11 Q27 0 32 {jaw}Z", "#241a45")
  fill(pen, "M-3 -7 Q16 -17 34 -12 L5 -2 L33 {jaw} Q14 {jaw + 16.0} -3 2Z", "#8279c4")
  eye(pen, 27.0, -12.5, 2.0)
}

// It hangs upright with its head at the origin, as oarfish have been filmed to.
fn oarfish(pen: Pen, seconds: F64) {
  var belly = "", back = "", fin = ""
  for joint in 0..=30 {
    y = 4.2 * F64(joint)
    middle = 0.1 * y * (y * 0.045 - seconds * 1.2).sin() - 0.06 * y
    half = 9.0 * (1.0 - (F64(joint) / 31.0).powi(2))
    belly.add(" L{middle + half} {y}")
    back = " L{middle - half} {y}{back}"
    fin = " L{middle - half - 5.0 - 1.6 * (F64(joint) * 1.1 - seconds * 7.0).sin()} {y}{fin}"
  }

  glow(pen, 0.0, 35.0, 100.0, "170 200 255", 0.22)
  fill(pen, "M0 0{belly}{fin}Z", "#ff5a5f")
  paint_crest(pen, seconds)
  fill(pen, "M-9 0 Q-8 -14 4 -14 L12 -9 L9 0{belly}{back}Z", "#dfe8f6")
  for mark in 1..=9 {
    y = 11.0 * F64(mark)
    middle = 0.1 * y * (y * 0.045 - seconds * 1.2).sin() - 0.06 * y
    stroke(pen, "M{middle - 3.0 + 2.0 * F64(mark % 2)} {y} l3 1", "#7d90bd", width: 1.6)
  }

  eye(pen, 3.0, -5.0, 3.8)
}

// The red plumes on an oarfish's head, and the two oars under its chin.
fn paint_crest(pen: Pen, seconds: F64) {
  for plume in 0..5 {
    x = -10.0 - 6.0 * F64(plume) + 2.5 * (seconds * 1.6 + F64(plume) * 0.7).sin()
    y = -42.0 + 6.5 * F64(plume)
    stroke(pen, "M-2 -11 Q-2 {y} {x} {y}", "#ff5a5f", width: 1.4)
    disc(pen, x, y, 1.9, "#ff8a80")
  }

  for oar in 0..2 {
    x = 22.0 + 7.0 * F64(oar) + 3.0 * (seconds * 1.3 + F64(oar)).sin()
    stroke(pen, "M8 6 Q{x} 14 {x} {44.0 - 7.0 * F64(oar)}", "#ff5a5f", width: 1.1)
    stroke(pen, "M{x} {44.0 - 7.0 * F64(oar)} v4", "#ff8a80", width: 3.5)
  }
}

fn humboldt_squid(pen: Pen, seconds: F64) {
  // Its skin flickers between red and pale.
  skin = "hsl(14 78% {60.0 + 9.0 * (seconds * 3.0).sin()}%)"
  for arm in 0..6 {
    y = F64(arm) * 1.8 - 4.5
    curl = y * 2.2 + 3.5 * (seconds * 3.0 + F64(arm) * 1.3).sin()
    stroke(pen, "M12 {y} Q24 {y * 2.4} {35.0 + 4.0 * F64(arm % 2)} {curl}", skin, width: 2.0)
  }

  flap = 14.0 + 2.5 * (seconds * 4.0).sin()
  fill(pen, "M-39 0 L-24 {-flap} L-14 0 L-24 {flap}Z", "#c4492f")
  fill(pen, "M-37 0 Q-14 -10 5 -7 L14 -5.5 V5.5 L5 7 Q-14 10 -37 0Z", skin)
  eye(pen, 9.0, -0.5, 3.6, iris: "#ffe08a")
  stroke(pen, "M5 -5.5 L13 -2.5", "#5a1a12", width: 1.6)
}
