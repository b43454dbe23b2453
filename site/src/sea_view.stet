import browser
import ./game
import ./paint/scene { Scene }
import ./paint/strokes { begin_frame }
import ./rules/chart { Plan }
import ./words

// A hidden tab gets no frames, so a longer gap than this counts as a pause.
const longest_frame_ms = 250.0

fn animate(canvas: HTMLCanvasElement) {
  pen = canvas.get_context("2d") else return
  var last_frame = await Window.next_frame()
  loop {
    now = await Window.next_frame()
    game.advance(min(now - last_frame, longest_frame_ms) / 1000.0)
    last_frame = now
    scene.paint(pen, begin_frame(pen, now / 1000.0), Scene {
      voyage: game.voyage,
      forecast: if game.can_throw { game.forecast } else { game.dive_forecast },
      plan: if game.can_throw { Plan { pod: game.pod, throw: game.throw } } else { none },
      dives: game.dives,
      clock: game.clock,
    })
  }
}

live report = match game.voyage.finished.last() {
  some(dive) if not game.is_diving => words.report(dive, game.voyage)
  else => ""
}

pub view SeaView() {
  <div class="sea">
    <canvas
      id="sea"
      role="img"
      aria-label={words.describe(game.voyage)}
      on.mount={await animate(element)}
    ></canvas>
    <p class="report" role="status">{@report}</p>
  </div>
}
