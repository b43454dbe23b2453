// A game of throwing food pods into a layered sea, for animals that only feed at their own depths.
import icons { Icon }
import widgets/shortcuts
import widgets/tooltips
import ./aiming
import ./bench { Bench }
import ./best_stars
import ./dive_clock
import ./game
import ./help
import ./log_view { LogView }
import ./look_back
import ./look_back_view { LookBackView }
import ./rules/nights { nights }
import ./rules/station { Station }
import ./sailing { NewSeaButton }
import ./sea_view { SeaView }
import ./share { BrowserCopier, Copier, Share }
import ./sound
import ./speaker { BrowserSpeaker, Speaker }
import ./trace_view { TraceView }

// Whatever the player does, the logbook is only written to with a win that the station gave.
claim before best_stars.save(win) {
  any Station.win returned found { found == win }
}

claim never uses Storage.set except [
  best_stars.save,
  sailing.find_new_sea,
  sailing.keep_linked_sea,
  sound.toggle,
]

// A new sea is only made when its button asks for one, or when none is kept.
claim never uses sailing.find_new_sea except [NewSeaButton, sailing.find_first_sea]
claim before sailing.find_first_sea() { sailing.read_kept_seed returned none }

// Nor does a link replace a kept sea. It only saves its own when none is kept.
claim before sailing.keep_linked_sea(_) { sailing.read_kept_seed returned none }

// A pod is only thrown by the keyboard, from the deck's buttons, or by letting go on the sea.
claim never uses Station.throw except [press_key, bench.ThrowButtons, aiming.release]

// The speaker is only played or woken by way of these, which do nothing while the sound is off.
claim never uses Speaker.play except [sound.play]
claim never uses Speaker.wake except [sound.wake]

with Speaker = BrowserSpeaker {}
with Copier = BrowserCopier {}

var shows_help = false
var listener = shortcuts.Listener()

fn press_key(event: KeyEvent) {
  sound.wake()
  if event.key == "Escape" {
    aiming.cancel()
    look_back.end()
  }

  // A key that's held down would throw every pod aboard.
  if event.repeat { return }
  shortcut = @listener.press(event, help.commands) else return
  match shortcut {
    :throw => game.throw_pod()
    :hurry => dive_clock.toggle_hurry()
    :start_over => game.start_over()
    :help => @shows_help = true
  }
}

view Page() {
  <div
    class="game dark"
    on.keydown={press_key(event)}
    on.click={sound.wake()}
    on.pointerup={sound.wake()}
  >
    <header>
      <h1>"Supper for the " <em>"Oarfish"</em></h1>
      <NightPicker/>
      <div class="tools">
        <button
          class="ghost icon"
          aria-label="Sound"
          data-tip={if sound.is_muted { "Turn the sound on" } else { "Turn the sound off" }}
          aria-pressed={not sound.is_muted}
          on.click={sound.toggle()}
        >
          <Icon name={if sound.is_muted { icons.volume_x } else { icons.volume_2 }}/>
        </button>
        <button
          class="ghost icon"
          aria-label="How to play"
          data-tip="How to play"
          on.click={@shows_help = true}
        >
          <Icon name={icons.circle_question_mark}/>
        </button>
      </div>
    </header>
    <main>
      <section class="briefing">
        <small>
          if game.night is some(night) {
            "Night {night + 1} of {nights.size}"
          } else {
            "Open water"
          }
        </small>
        <h2>{game.voyage.chart.title}</h2>
        <p>{game.voyage.chart.briefing}</p>
        if game.seed is some(seed) {
          <Share seed={seed} key={seed}/>
          <NewSeaButton class="small" class.won={game.voyage.outcome() == :all_fed}/>
        }
      </section>
      <SeaView/>
      <Bench/>
      <LogView/>
      <LookBackView/>
      <TraceView/>
    </main>
    if @shows_help { <help.Help on.close={@shows_help = false}/> }
    <tooltips.Tooltips/>
  </div>
}

view NightPicker() {
  <nav class="nights" aria-label="Nights">
    for night, chart in nights key night {
      stars = best_stars.on_night(night)
      <button
        aria-label="Night {night + 1}"
        aria-description="{chart.title}, {stars.with_noun("star", "stars")}"
        aria-current={if night == game.night { "step" } else { "false" }}
        on.click={sailing.to_night(night)}
      >
        "{night + 1}"
        <small>{"★".repeat(stars)}</small>
      </button>
    }
    <button
      aria-label="Open water"
      data-tip="Open water"
      aria-current={if game.night is none { "step" } else { "false" }}
      on.click={sailing.to_open_water()}
    >
      <Icon name={icons.compass}/>
    </button>
  </nav>
}
