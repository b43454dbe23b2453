// The card that takes the controls' place when a night is over.
import browser
import icons { Icon }
import ./field_guide
import ./game
import ./late_click_guard { LateClickGuard }
import ./paint/creatures
import ./paint/frame { Frame, Spot }
import ./paint/strokes { Pen, animate, placed }
import ./rules/animal { Species }
import ./rules/nights { nights }
import ./rules/station { most_stars }
import ./rules/voyage { Outcome }
import ./sailing { NewSeaButton }
import ./words

pub view ClosingCard(outcome: Outcome) {
  <LateClickGuard class="ending">
    match outcome {
      :all_fed => <Success/>
      :out_of_pods => <Failure/>
    }
  </LateClickGuard>
}

view Success() {
  guest = game.voyage.finished.last()?.guest() else return

  <Portrait species={guest.species}/>

  // In open water the focus comes here, since a stray Enter on the button would lose the sea.
  <h3 tabindex="-1" autofocus={game.night is none}>"Supper is served"</h3>
  <div class="stars" role="img" aria-label="{game.stars} of {most_stars} stars">
    for star in 0..most_stars {
      <span class.earned={star < game.stars}><Icon name={icons.star}/></span>
    }
  </div>
  <p id="score">{words.score(game.voyage, game.was_advised)}</p>
  <p class="fact">{field_guide.fact(guest.species)}</p>
  match game.night {
    some(night) if night + 1 < nights.size => <button
      class="primary"
      autofocus
      on.click={sailing.to_night(night + 1)}
    >
      "Next night"
    </button>
    some(_) => <button class="primary" autofocus on.click={sailing.to_open_water()}>
      "Open water"
    </button>
    none => <NewSeaButton class="primary"/>
  }
}

view Failure() {
  <h3>"Out of pods"</h3>
  <p id="score">{words.still_hungry(game.voyage)}</p>
  <p class="fact">"Your last few dives stay on the trace, so you can improve on them."</p>
  <button class="primary" autofocus on.click={game.start_over()}>"Try again"</button>
}

fn paint_portrait(pen: Pen, frame: Frame, species: Species) {
  // The two longest animals have their heads well off center, and the oarfish lies on its side.
  (shift, scale, turn) = match species {
    :oarfish => (55.0, 1.25, 1.45)
    :gulper_eel => (35.0, 1.8, 0.0)
    else => (0.0, 1.9, 0.0)
  }

  center = Spot { x: frame.width / 2.0 + shift, y: frame.height / 2.0 }
  placed(pen, center, scale: scale, turn: turn, () => creatures.paint(pen, species, frame.seconds))
}

view Portrait(species: Species) {
  <div class="portrait">
    <canvas
      role="img"
      aria-label="The {species.title}"
      on.mount={await animate(element, (pen, frame) => paint_portrait(pen, frame, species))}
    ></canvas>
  </div>
}
