// The controls for making a pod ready.
import ./game
import ./rules/pod { most_air, most_pieces }
import ./words

pub view Bench() {
  <section class="bench" aria-label="On deck">
    <Stores/>
    <PodControls/>
  </section>
}

view Stores() {
  <dl class="stores">
    <Store name="Pods" left={game.voyage.pods} total={game.voyage.chart.pods} class="pods"/>
    <Store
      name="Ballast"
      left={game.voyage.ballast}
      total={game.voyage.chart.ballast}
      class="iron"
    />
  </dl>
}

view Store(name: Str, left: Int, total: Int, ...div) {
  <div ...>
    <dt>{name}</dt>
    <dd class="pips" aria-hidden="true">
      for item in 0..total { <i class.spent={item >= left}></i> }
    </dd>
    <dd class="left">"{left} left"</dd>
  </div>
}

view PodControls() {
  <div class="controls">
    <div class="setting" role="radiogroup" aria-label="Ballast">
      <span>"Ballast"</span>
      <b id="weight">"{game.pod.grams().with_commas()} g in all"</b>
      <div class="pieces">
        for pieces in 0..=most_pieces {
          <label>
            <input
              type="radio"
              name="ballast"
              aria-label={pieces.with_noun("piece", "pieces")}
              checked={pieces == game.pod.ballast}
              disabled={pieces > game.voyage.ballast}
              on.change={game.set_ballast(pieces)}
            />
            "{pieces}"
          </label>
        }
      </div>
    </div>
    <label class="setting">
      <span>"Air pocket"</span>
      <b id="air">"{game.pod.air} ml"</b>
      <input
        type="range"
        aria-label="Air pocket"
        min="0"
        max={most_air}
        step="5"
        value={game.pod.air}
        on.input={game.set_air(value)}
      />
    </label>
    <p id="forecast">
      <span class="rest">{words.where_it_rests(game.forecast)}</span>
      " "
      <span class="limit">{words.where_it_is_lost(game.forecast)}</span>
    </p>
  </div>
}
