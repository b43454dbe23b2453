// The skipper's button, what he says, and the warning that his plans are out of reach.
import icons { Icon }
import ./deck
import ./game
import ./words

// What he last said.
var message = ""

action ask() {
  restart if running

  was_paid = game.was_advised
  if game.take_advice() {
    @message = words.advice(was_paid)
  } else if game.voyage.shortage() is some(shortage) {
    @message = words.no_advice(shortage)
  }

  await next_draw()
  Window.scroll_into_view("skipper")
}

task forget_message {
  restart on game.voyage

  @message = ""
}

pub view AskButton(...button) {
  <button
    aria-label="Ask the skipper"
    aria-description={if game.was_advised { none } else { words.skipper_price }}
    data-tip={words.skipper_tip(game.was_advised)}
    data-tip-side={if @message.is_empty() { "bottom" } else { "top" }}
    disabled={not deck.can_throw}
    on.click={ask()}
    ...
  >
    <Icon name={icons.life_buoy}/>
    <div>
      <span>"Ask the skipper"</span>
      if not game.was_advised { <small id="price">{words.skipper_price}</small> }
    </div>
  </button>
}

// It has a place of its own, since a toast would lie over the controls.
pub view Message() {
  <p id="skipper" role="status">{@message}</p>
}

pub view Warning() {
  if deck.can_throw and game.voyage.shortage() is some(shortage) {
    <p class="notice">{words.warning(shortage, game.voyage)}</p>
  }
}
