import browser
import ./aiming
import ./deck
import ./game
import ./look_back
import ./on_show
import ./paint/arrow
import ./paint/frame { css_place }
import ./paint/scene { Scene }
import ./paint/strokes { begin_frame }
import ./sailing
import ./words

fn animate(canvas: HTMLCanvasElement) {
  pen = canvas.get_context("2d") else return
  loop {
    now = await Window.next_frame()
    scene.paint(pen, begin_frame(pen, now), Scene {
      chart: game.voyage.chart,
      waiting: on_show.waiting,
      forecast: if on_show.has_aim { deck.forecast } else { on_show.dive_forecast },
      plan: if on_show.has_aim { deck.plan } else { none },
      dives: on_show.dives,
      clock: on_show.clock,
      is_looking_back: look_back.is_on,
      has_handle: aiming.has_touch_screen,
    })
  }
}

fn caption() -> Text {
  if game.is_diving { return "" }
  if look_back.entry is some(entry) { return words.report(entry, game.voyage.chart.sea) }
  if aiming.is_dragging { return words.while_dragging(aiming.will_throw) }
  if game.voyage.finished.is_empty() { return words.prompt(aiming.has_touch_screen) }
  words.report(game.dive_log.entries[0], game.voyage.chart.sea)
}

pub view SeaView() {
  <div class="sea-and-report">
    <div
      class="sea"
      class.ready={deck.can_throw}
      on.pointerdown={aiming.press(event)}
      on.pointermove={aiming.move(event)}
      on.pointerup={aiming.release(event)}
      on.pointercancel={aiming.cancel()}
    >
      <canvas
        id="sea"
        role="img"
        aria-label={words.describe(game.voyage.chart, on_show.waiting)}
        on.mount={await animate(element)}
      ></canvas>
      if aiming.has_touch_screen and on_show.has_aim { <Handle/> }
    </div>
    <p class="report" role="status">
      if sailing.tells_of_bad_link { <strong>{words.bad_link}</strong> }
      {caption()}
    </p>
  </div>
}

// It's an element and not paint, since that's how a browser is told where a finger mustn't scroll.
view Handle() {
  (across, depth) = arrow.tip(deck.throw)
  tip = css_place(across, depth)

  <div
    id="handle"
    style.--radius="{arrow.handle_radius}px"
    style.--across="{tip.left_percent}%"
    style.top="calc({tip.top_percent}% - {tip.less_pixels}px)"
  ></div>
}
