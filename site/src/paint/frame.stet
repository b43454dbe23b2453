// Where things go on a canvas. The sea is stretched to fill it, whatever its shape.
import ../rules/plunge { Point, per_meter }
import ../rules/sea { sea_width, seabed }

// It's a share of the canvas's height.
const sky_share = 0.15

// This many pixels lie below the seabed, for a sunk pod and for labels.
const floor_height = 24.0

// The size is in CSS pixels. `seconds` drives the waves, the fins and other scenery.
pub data Frame { width: F64, height: F64, seconds: F64 = 0.0 }

pub data Spot { x: F64, y: F64 }

pub fn Frame.x(self, meters: F64) -> F64 { meters * @width / F64(sea_width) }

pub fn Frame.y(self, depth: F64) -> F64 { @surface() + @water_height() * depth / F64(seabed) }

// These two undo `x` and `y`.
pub fn Frame.meters_at(self, x: F64) -> F64 { x * F64(sea_width) / @width }
pub fn Frame.depth_at(self, y: F64) -> F64 { (y - @surface()) * F64(seabed) / @water_height() }

pub fn Frame.surface(self) -> F64 { @height * sky_share }

// A canvas that has no room for water gets a pixel of it, so that deeper is never higher.
fn Frame.water_height(self) -> F64 { max(@height - @surface() - floor_height, 1.0) }

pub fn Frame.spot(self, point: Point) -> Spot {
  Spot { x: @x(F64(point.x) / F64(per_meter)), y: @y(F64(point.y) / F64(per_meter)) }
}

// The same place as `x` and `y` give, for an element that lies on the canvas.
pub data CssPlace { left_percent: F64, top_percent: F64, less_pixels: F64 }

pub fn css_place(meters: F64, depth: F64) -> CssPlace {
  // Both grow evenly with the canvas, so what they gain from another 100 pixels is a percentage.
  (small, large) = (Frame { width: 100.0, height: 100.0 }, Frame { width: 200.0, height: 200.0 })
  top_percent = large.y(depth) - small.y(depth)
  CssPlace {
    left_percent: large.x(meters) - small.x(meters),
    top_percent,
    less_pixels: top_percent - small.y(depth),
  }
}

// How large to draw the boat, the pods and the animals, which are never stretched.
pub fn Frame.scale(self) -> F64 { min(@width / 700.0, @height / 740.0).clamp(0.6, 1.5) }

// A number from 0 to 1 that looks random, but is the same in every frame.
pub fn scatter(index: Int, salt: Int) -> F64 {
  ((F64(index) * 12.9898 + F64(salt) * 78.233).sin_full_range() * 43758.5453).floor_mod(1.0)
}
