// The button that copies a link to this sea, and what came of it.
import ./address
import ./deck
import ./game
import ./look_back
import ./rules/link { Seed, link_to }
import ./rules/station { Station }

// The clipboard. It's behind a port so that a test can refuse.
pub port Copier {
  write(text: Str) keeps within forever -> copied | refused
}

pub data BrowserCopier {}

pub BrowserCopier is Copier {
  fn write(self, text: Str) -> Copier.write {
    if await Clipboard.write(text) { :copied } else { :refused }
  }
}

const by_hand = "Copy it by hand: "

type Answer = copied | refused

pub view Share(seed: Seed) {
  // Copying changes nothing aboard, on deck, on show or in what's saved.
  claim never uses Station.throw
  claim never uses Station.land
  claim never uses Station.start_over
  claim never uses Station.take_advice
  claim never uses game.arrive
  claim never uses deck.set
  claim never uses look_back.end
  claim never uses address.remove_sea
  claim never uses Storage.set

  var answer: Answer? = none
  live link = link_to(address.page, seed)

  action copy_link() {
    restart if running

    @answer = none
    @answer = if await Copier.write(@link) is :copied { :copied } else { :refused }
  }

  <button class="small" on.click={copy_link()}>"Copy a link to this sea"</button>
  <div class="answer" data-longest="{by_hand}{@link}">
    <p role="status">
      if @answer == :copied { <span class="copied">"Link copied."</span> }
      if @answer == :refused {
        {by_hand}
        <span id="link">{@link}</span>
      }
    </p>
  </div>
}
