// The main picture, from back to front.
import ../rules/animal { Animal }
import ../rules/chart { Plan }
import ../rules/pod { Forecast }
import ./animals
import ./forecast as marks
import ./frame { Frame }
import ./pods
import ./scene { Scene, earlier_dive_color }
import ./sky
import ./strokes { Pen }
import ./water

// The throw that's being lined up, with its pod's forecast, and whether its arrow has a handle.
pub data Aim { plan: Plan, forecast: read Forecast, has_handle: Bool }

// The chart's animals that aren't `waiting` have eaten.
pub fn paint(pen: Pen, frame: Frame, scene: Scene, waiting: [Animal], aim: Aim?) {
  (sea, boat) = (scene.chart.sea, scene.chart.boat)
  playback = scene.playback()
  sky.paint(pen, frame)
  water.paint(pen, frame, sea)
  if (aim?.forecast else scene.forecast) is some(forecast) {
    sunk_pod = playback?.sunk_at().map(point => frame.spot(point))
    marks.paint(pen, frame, scene.chart, forecast, sunk_pod)
  }

  for dive in scene.earlier_dives() { pods.paint_wake(pen, frame, dive.path, earlier_dive_color) }
  for guest in scene.chart.guests() {
    if not waiting.has(guest) { animals.paint_fed(pen, frame, sea, guest, playback) }
  }

  for animal in waiting { animals.paint_waiting(pen, frame, sea, animal, playback) }
  sky.paint_boat(pen, frame, boat)
  sky.paint_waves(pen, frame)
  if playback is some(shown) { pods.paint_dive(pen, frame, boat, shown) }
  if aim is some(next) { pods.paint_aim(pen, frame, boat, next.plan, next.has_handle) }
}
