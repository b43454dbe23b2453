import browser
import ./aiming
import ./deck
import ./game
import ./look_back
import ./on_show
import ./paint/arrow
import ./paint/frame { Frame, css_place }
import ./paint/scene { Scene }
import ./paint/seascape { Aim }
import ./paint/strokes { Pen }
import ./sailing
import ./words

fn paint(pen: Pen, frame: Frame, scene: Scene) {
  aim = Aim { plan: deck.plan, forecast: deck.forecast, has_handle: aiming.has_touch_screen }
  seascape.paint(pen, frame, scene, on_show.waiting, if on_show.has_aim { aim } else { none })
}

fn caption() -> Text {
  if game.is_diving { return "" }
  if look_back.entry is some(entry) { return words.report(entry, game.voyage.chart.sea) }
  if aiming.is_dragging { return words.while_dragging(aiming.will_throw) }
  if game.voyage.finished.is_empty() { return words.prompt(aiming.has_touch_screen) }
  words.report(game.dive_log.entries[0], game.voyage.chart.sea)
}

pub view SeaView() {
  <div class="sea-and-report">
    <div
      class="sea"
      class.ready={deck.can_throw}
      on.pointerdown={aiming.press(event)}
      on.pointermove={aiming.move(event)}
      on.pointerup={aiming.release(event)}
      on.pointercancel={aiming.cancel()}
    >
      <canvas
        id="sea"
        role="img"
        aria-label={words.describe(game.voyage.chart, on_show.waiting)}
        on.mount={await on_show.animate(element, paint)}
      ></canvas>
      if aiming.has_touch_screen and on_show.has_aim { <Handle/> }
    </div>
    <p class="report" role="status">
      if sailing.tells_of_bad_link { <strong>{words.bad_link}</strong> }
      {caption()}
    </p>
  </div>
}

// It's an element and not paint, since that's how a browser is told where a finger mustn't scroll.
view Handle() {
  (across, depth) = arrow.tip(deck.throw)
  tip = css_place(across, depth)

  <div
    id="handle"
    style.--radius="{arrow.handle_radius}px"
    style.--across="{tip.left_percent}%"
    style.top="calc({tip.top_percent}% - {tip.less_pixels}px)"
  ></div>
}
