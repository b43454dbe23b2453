// The controls for looking back at a logged dive.
import browser
import ./deck
import ./game
import ./look_back
import ./rules/chart { Plan }
import ./rules/dive_log { Entry }
import ./rules/station { Station }
import ./speaker { Speaker }
import ./words

pub view LookBackView() {
  if look_back.entry is some(entry) {
    <Controls entry={entry} key={entry.number}/>
  } else {
    <p class="prompt">"Between dives, pick a row of the log to look back at it."</p>
  }
}

view Controls(entry: Entry) {
  // These are all the ways that the stores, the guests, the log or the skipper's price can change.
  claim never uses Station.throw
  claim never uses Station.land
  claim never uses Station.start_over
  claim never uses Station.take_advice
  claim never uses game.arrive

  claim never uses Storage.set
  claim never uses Speaker.play

  var message = ""

  // The focus goes back to the row, but the page stays where the sea can be seen.
  fn leave() {
    document.element("button#dive-{entry.number}").focus(prevent_scroll: true)
    look_back.end()
  }

  fn load_again() {
    dive = entry.dive
    if deck.load_again(Plan { pod: dive.pod, throw: dive.throw }) { return leave() }
    @message = words.too_few_pieces(dive.pod.ballast, game.voyage.ballast)
  }

  <section class="look-back" aria-label="Looking back" on.keydown.escape={leave()}>
    <label>
      <span>"Dive {entry.number}"</span>
      <b id="moment">{words.moment(look_back.tick)}</b>
      <input
        id="time"
        type="range"
        aria-label="Time"
        aria-valuetext={words.moment(look_back.tick)}
        min="0"
        max={entry.dive.last_tick()}
        value={look_back.tick}
        on.input={look_back.slide_to(value)}
      />
    </label>
    <div class="buttons">
      <button on.click={leave()}>"Back to the deck"</button>
      if deck.can_throw { <button on.click={load_again()}>"Load this again"</button> }
    </div>
    <p id="refusal" role="status">{@message}</p>
  </section>
}
