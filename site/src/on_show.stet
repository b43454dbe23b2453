// What the pictures and the readings show: the dive that's being looked back at, or else the game.
import browser
import ./deck
import ./dive_clock
import ./game
import ./look_back
import ./paint/frame { Frame }
import ./paint/scene { Scene }
import ./paint/strokes { Pen }
import ./rules/dive { Dive }

// The last of them is played back, and the others are gray lines.
pub live dives: List<Dive> = if look_back.entry is some(entry) { [entry.dive] } else { game.dives }

pub live clock = if look_back.is_on { F64(look_back.tick) } else { dive_clock.ticks }
pub live waiting = look_back.entry?.waiting_at(look_back.tick) else game.voyage.waiting
live dive_forecast = @dives.last().map(dive => dive.pod.forecast(game.voyage.chart.sea))
pub live has_aim = deck.can_throw and not look_back.is_on

// Paints one of the two pictures at every frame, from the scene that they share.
pub fn animate(canvas: HTMLCanvasElement, paint: fn(Pen, Frame, Scene)) {
  await strokes.animate(canvas, (pen, frame) => {
    scene = Scene {
      chart: game.voyage.chart,
      dives: @dives,
      clock: @clock,
      forecast: @dive_forecast,
    }

    paint(pen, frame, scene)
  })
}
