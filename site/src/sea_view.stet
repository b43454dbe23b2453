import browser
import ./address
import ./aiming
import ./game
import ./look_back
import ./on_show
import ./paint/scene { Scene }
import ./paint/strokes { begin_frame }
import ./rules/chart { Plan }
import ./words

// A hidden tab gets no frames, so a longer gap than this counts as a pause.
const longest_frame_ms = 250.0

fn animate(canvas: HTMLCanvasElement) {
  pen = canvas.get_context("2d") else return
  var last_frame = await Window.next_frame()
  loop {
    now = await Window.next_frame()
    game.advance(min(now - last_frame, longest_frame_ms) / 1000.0)
    last_frame = now
    scene.paint(pen, begin_frame(pen, now), Scene {
      chart: game.voyage.chart,
      waiting: on_show.waiting,
      forecast: if on_show.has_aim { game.forecast } else { on_show.dive_forecast },
      plan: if on_show.has_aim { Plan { pod: game.pod, throw: game.throw } } else { none },
      dives: on_show.dives,
      clock: on_show.clock,
      is_looking_back: look_back.is_on,
    })
  }
}

fn caption() -> Text {
  if game.is_diving { return "" }
  if look_back.entry is some(entry) { return words.report(entry, game.voyage.chart.sea) }
  if aiming.will_throw {
    return "Let go to throw, or drag out of the water to hold on."
  }

  if aiming.is_dragging { return "Let go here to keep the pod." }
  if game.voyage.finished.is_empty() { return "Drag in the water to aim, and let go to throw." }
  words.report(game.dive_log.entries[0], game.voyage.chart.sea)
}

pub view SeaView() {
  <div class="sea-and-report">
    <div class="sea">
      <canvas
        id="sea"
        role="img"
        aria-label={words.describe(game.voyage.chart, on_show.waiting)}
        class.ready={game.can_throw}
        on.pointerdown={aiming.press(event)}
        on.pointermove={aiming.move(event)}
        on.pointerup={aiming.release(event)}
        on.pointercancel={aiming.cancel()}
        on.mount={await animate(element)}
      ></canvas>
    </div>
    <p class="report" role="status">
      if address.tells_of_bad_link { <strong>"That link doesn't name a sea."</strong> }
      {caption()}
    </p>
  </div>
}
