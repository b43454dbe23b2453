// The controls for looking back at a logged dive.
import browser
import ./game
import ./look_back
import ./rules/dive_log { Entry }
import ./words

pub view LookBackView() {
  if look_back.entry is some(entry) {
    <Controls entry={entry} key={entry.number}/>
  } else if not game.dive_log.entries.is_empty() {
    <p class="prompt">"Between dives, pick a row of the log to look back at it."</p>
  }
}

view Controls(entry: Entry) {
  // The focus goes back to the row, but the page stays where the sea can be seen.
  fn leave() {
    document.element("button#dive-{entry.number}").focus(prevent_scroll: true)
    look_back.end()
  }

  <section class="look-back" aria-label="Looking back" on.keydown.escape={leave()}>
    <label>
      <span>"Dive {entry.number}"</span>
      <b id="moment">{words.moment(look_back.tick)}</b>
      <input
        id="time"
        type="range"
        aria-label="Time"
        aria-valuetext={words.moment(look_back.tick)}
        min="0"
        max={entry.dive.last_tick()}
        value={look_back.tick}
        on.input={look_back.slide_to(value)}
      />
    </label>
    <div class="buttons">
      <button on.click={leave()}>"Back to the deck"</button>
    </div>
  </section>
}
