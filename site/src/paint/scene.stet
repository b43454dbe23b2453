// The main picture, from back to front.
import ../playback { Playback }
import ../rules/animal { Animal }
import ../rules/chart { Chart, Plan }
import ../rules/dive { Dive }
import ../rules/pod { Forecast }
import ./animals
import ./forecast as marks
import ./frame { Frame }
import ./pods
import ./sky
import ./strokes { Pen }
import ./water

pub data Scene {
  chart: read Chart,
  // The chart's other animals have eaten.
  waiting: [Animal],
  forecast: read Forecast?,
  // The throw that's being lined up, if one can be made.
  plan: Plan?,
  dives: [Dive],
  clock: F64,
  is_looking_back: Bool,
  // Whether the aim's arrow has a handle lying on its tip.
  has_handle: Bool = false,
}

pub fn Scene.playback(self) -> Playback? { Playback { dive: try @dives.last(), clock: @clock } }

pub fn Scene.earlier_dives(self) -> [Dive] { @dives[..max(@dives.size - 1, 0)] }

pub fn paint(pen: Pen, frame: Frame, scene: Scene) {
  (sea, boat) = (scene.chart.sea, scene.chart.boat)
  playback = scene.playback()
  sky.paint(pen, frame)
  water.paint(pen, frame, sea)
  if scene.forecast is some(forecast) {
    sunk_pod = playback?.sunk_at().map(point => frame.spot(point))
    marks.paint(pen, frame, scene.chart, forecast, sunk_pod)
  }

  for dive in scene.earlier_dives() {
    pods.paint_wake(pen, frame, dive.path, "rgb(200 225 255 / 0.2)")
  }

  for guest in scene.chart.guests() {
    if not scene.waiting.has(guest) { animals.paint_fed(pen, frame, sea, guest, playback) }
  }

  for animal in scene.waiting { animals.paint_waiting(pen, frame, sea, animal, playback) }
  sky.paint_boat(pen, frame, boat)
  sky.paint_waves(pen, frame)
  if playback is some(shown) { pods.paint_dive(pen, frame, boat, shown) }
  if scene.plan is some(plan) {
    pods.paint_aim(pen, frame, boat, plan.pod, plan.throw, scene.has_handle)
  }
}
