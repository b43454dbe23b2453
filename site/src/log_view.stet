// The table of finished dives.
import fields
import extra/data_table
import ./aiming
import ./game
import ./look_back
import ./rules/dive_log { Entry }
import ./words

data Row { number: Int, pieces: Text, air: Text, splash: Text, force: Text, fate: Text }

Row is fields.Fields

fn row_for(entry: Entry, boat: Int) -> Row {
  dive = entry.dive
  Row {
    number: entry.number,
    pieces: "{dive.pod.ballast}",
    air: "{dive.pod.air} ml",
    splash: words.offset(dive.throw.splash - boat),
    force: "{dive.throw.force}%",
    fate: words.fate(dive),
  }
}

fn pick(number: Int) {
  if not look_back.pick(number) { return }
  aiming.cancel()
  Window.focus("time")

  // On a phone, these are a screen above the log.
  Window.scroll_into_view("readings")
  Window.scroll_into_view("sea")
}

pub view LogView() {
  live rows = game.dive_log.entries.map(entry => row_for(entry, game.voyage.chart.boat))
  live columns = [
    data_table.column("number", "Dive", sortable: false),
    data_table.column("pieces", "Pieces", sortable: false),
    data_table.column("air", "Air", sortable: false),
    data_table.column("splash", "Splash", sortable: false),
    data_table.column("force", "Force", sortable: false),
    data_table.column("fate", "Fate", sortable: false),
  ]
  live table = data_table.table(@rows, row => "{row.number}", @columns)

  <section class="log">
    <data_table.Table
      table={@table}
      label="Dive log"
      empty="Each dive is logged here once it's over."
      cards={false}
    >
      view cell(row, field) {
        match field {
          "number" => <Picker number={row.number}/>
          else => "{@table.cell_text(row, field)}"
        }
      }
    </data_table.Table>
  </section>
}

// It covers its whole row. If it were really disabled, it would lose the focus at every throw.
view Picker(number: Int) {
  <button
    id="dive-{number}"
    class="row-link plain"
    aria-label="Look back at dive {number}"
    aria-current={if number == look_back.number { "true" } else { none }}
    aria-disabled={game.is_diving}
    on.click={pick(number)}
  >
    "{number}"
  </button>
}
