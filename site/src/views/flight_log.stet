// The figures for each finished flight in the print.
import fields
import extra/data_table { column }
import ../commentary { length }
import ../dry_ink
import ../island/impression { Impression }
import ../lookback

data Row { id: Text, number: Int, players: Int, sharpness: Int, wishing: Int, gap: F64, gain: F64 }
Row is fields.Fields

fn row_of(id: Str, flight: Impression) -> Row {
  Row {
    id,
    number: flight.number,
    players: flight.gaps.size,
    sharpness: flight.mind.sharpness,
    wishing: flight.mind.wishing,
    gap: flight.average_gap,
    gain: flight.strikers_gain,
  }
}

pub fn gain_text(metres: F64) -> Text {
  if metres == 0.0 { return "no nearer" }
  if metres > 0.0 { "{length(metres)} nearer" } else { "{length(-metres)} further" }
}

pub view FlightLog() {
  live rows = dry_ink.layers.map(layer => row_of(layer.id, layer.flight))
  live columns = [
    column("number", "Flight"),
    column("players", "Players", numeric: true),
    column("sharpness", "Memory", numeric: true),
    column("wishing", "Wishing", numeric: true),
    column("gap", "Average gap", numeric: true),
    column("gain", "Strikers to goal", numeric: true),
  ]
  live log = data_table.table(@rows, row => row.id, @columns, is_paged: false)

  <data_table.Table
    table={@log}
    label="Flights"
    class="log"
    empty="Each flight is listed here once play resumes."
    style.max-height="20rem"
  >
    view cell(row, field) {
      match field {
        "number" => <button class="link row-link" on.click={lookback.open(row.id)}>
          "Flight {row.number}"
        </button>
        "sharpness" => "{row.sharpness}%"
        "wishing" => "{row.wishing}%"
        "gap" => "{length(row.gap)}"
        "gain" => "{gain_text(row.gain)}"
        else => "{@log.cell_text(row, field)}"
      }
    }
  </data_table.Table>
}

expect [2.0, 0.0, -0.5].map(it => gain_text(it)) == ["2.0 m nearer", "no nearer", "50 cm further"]
