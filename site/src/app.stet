// A game of throwing food pods into a layered sea, for animals that only feed at their own depths.
import icons { Icon }
import widgets/toasts
import widgets/tooltips
import ./aiming
import ./bench { Bench }
import ./game
import ./rules/nights { nights }
import ./sea_view { SeaView }
import ./trace_view { TraceView }

view Page() {
  <div class="game dark" on.keydown.escape={aiming.cancel()}>
    <header>
      <h1>"Supper for the " <em>"Oarfish"</em></h1>
      <NightPicker/>
    </header>
    <main>
      <section class="briefing">
        <small>
          if game.night is some(night) {
            "Night {night + 1} of {nights.size}"
          } else {
            "Open water"
          }
        </small>
        <h2>{game.voyage.chart.title}</h2>
        <p>{game.voyage.chart.briefing}</p>
      </section>
      <SeaView/>
      <Bench/>
      <TraceView/>
    </main>
    <toasts.ToastList/>
    <tooltips.Tooltips/>
  </div>
}

view NightPicker() {
  <nav class="nights" aria-label="Nights">
    for night, chart in nights key night {
      stars = game.log.stars(night)
      <button
        aria-label="Night {night + 1}"
        aria-description="{chart.title}, {stars.with_noun("star", "stars")}"
        aria-current={if night == game.night { "step" } else { "false" }}
        on.click={game.sail_to(night)}
      >
        "{night + 1}"
        <small>{"★".repeat(stars)}</small>
      </button>
    }
    <button
      aria-label="Open water"
      data-tip="Open water: a new sea each time"
      aria-current={if game.night is none { "step" } else { "false" }}
      on.click={game.sail_to_open_water()}
    >
      <Icon name={icons.compass}/>
    </button>
  </nav>
}
