// The controls for making a pod ready, and throwing it.
import icons { Icon }
import ./closing_card { ClosingCard }
import ./deck
import ./dive_clock
import ./game
import ./rules/chart { throwing_range }
import ./rules/plunge { least_force, most_force }
import ./rules/pod { most_air, most_pieces }
import ./rules/setup { splash_step }
import ./skipper
import ./words

pub view Bench() {
  <section class="bench" aria-label="On deck">
    <Stores/>
    if game.voyage.outcome() is some(outcome) {
      <ClosingCard outcome={outcome}/>
    } else {
      <PodControls/>
      <ThrowControls/>
      <ThrowButtons/>
    }
    <skipper.Warning/>
    <div class="extras">
      <StartOverButton/>
      if game.voyage.outcome() is none { <skipper.AskButton class="ghost"/> }
    </div>
    <skipper.Message/>
  </section>
}

view Stores() {
  <dl class="stores">
    <Store name="Pods" left={game.voyage.pods} total={game.voyage.chart.pods} class="pods"/>
    <Store
      name="Ballast"
      left={game.voyage.ballast}
      total={game.voyage.chart.ballast}
      class="iron"
    />
  </dl>
}

view Store(name: Str, left: Int, total: Int, ...div) {
  <div ...>
    <dt>{name}</dt>
    <dd class="pips" aria-hidden="true">
      for item in 0..total { <i class.spent={item >= left}></i> }
    </dd>
    <dd class="left">"{left} left"</dd>
  </div>
}

view PodControls() {
  <div class="controls">
    <div class="setting" role="radiogroup" aria-label="Ballast">
      <span>"Ballast"</span>
      <b id="weight">"{deck.pod.grams().with_commas()} g in all"</b>
      <div class="pieces">
        for pieces in 0..=most_pieces {
          <label>
            <input
              type="radio"
              name="ballast"
              aria-label={pieces.with_noun("piece", "pieces")}
              checked={pieces == deck.pod.ballast}
              disabled={pieces > game.voyage.ballast}
              on.change={deck.set_ballast(pieces)}
            />
            "{pieces}"
          </label>
        }
      </div>
    </div>
    <label class="setting">
      <span>"Air pocket"</span>
      <b id="air">"{deck.pod.air} ml"</b>
      <input
        type="range"
        aria-label="Air pocket"
        min="0"
        max={most_air}
        step="5"
        value={deck.pod.air}
        on.input={deck.set_air(value)}
      />
    </label>
    <p id="forecast">
      <span class="rest">{words.where_it_rests(deck.forecast)}</span>
      " "
      <span class="limit">{words.where_it_is_lost(deck.forecast)}</span>
    </p>
  </div>
}

view ThrowControls() {
  boat = game.voyage.chart.boat

  <div class="controls">
    <label class="setting">
      <span>"Splash"</span>
      <b id="splash">{words.offset(deck.throw.splash - boat)}</b>
      <input
        type="range"
        aria-label="Splash"
        min={-throwing_range}
        max={throwing_range}
        step={splash_step}
        value={deck.throw.splash - boat}
        on.input={deck.set_splash(boat + value)}
      />
    </label>
    <label class="setting">
      <span>"Force"</span>
      <b id="force">"{deck.throw.force}%"</b>
      <input
        type="range"
        aria-label="Force"
        min={least_force}
        max={most_force}
        value={deck.throw.force}
        on.input={deck.set_force(value)}
      />
    </label>
  </div>
}

view ThrowButtons() {
  <div class="throw">
    // A button that was really disabled would lose the keyboard's focus at every throw.
    <button id="throw" class="primary" aria-disabled={game.is_diving} on.click={game.throw_pod()}>
      <Icon name={icons.arrow_down_to_line}/>
      "Throw the pod"
    </button>
    <button aria-pressed={dive_clock.is_hurrying} on.click={dive_clock.toggle_hurry()}>
      <Icon name={icons.fast_forward}/>
      "Hurry"
    </button>
  </div>
}

view StartOverButton() {
  is_fresh = game.voyage.pods == game.voyage.chart.pods

  <button class="ghost" disabled={is_fresh} on.click={game.start_over()}>
    <Icon name={icons.rotate_ccw}/>
    "Start over"
  </button>
}
