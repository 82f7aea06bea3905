// The figures for each finished flight in the print.
import fields
import extra/data_table { column }
import ../dry_ink
import ../island/flight { FlightNumber }
import ../island/impression { Impression }
import ../lookback/state as lookback
import ../words/statistics { Statistic }
import ../words/titles

// The table sorts by these. Each field after `number` has the name of its Statistic.
data Row {
  id: Text,
  number: FlightNumber,
  players: Int,
  sharpness: Int,
  wishing: Int,
  gap: F64,
  gain: F64,
}

Row is fields.Fields

fn row_of(id: Str, flight: Impression) -> Row {
  Row {
    id,
    number: flight.number,
    players: flight.gaps.size,
    sharpness: flight.mind.sharpness,
    wishing: flight.mind.wishing,
    gap: flight.average_gap,
    gain: flight.strikers_gain,
  }
}

pub view FlightLog() {
  live rows = dry_ink.layers.map(layer => row_of(layer.id, layer.flight))
  live columns = [column("number", "Flight")]
    + Statistic.all.map(statistic => column(statistic.name, statistic.label, numeric: true))
  live log = data_table.table(@rows, row => row.id, @columns, is_paged: false)

  <data_table.Table
    table={@log}
    label="Flights"
    class="log"
    empty="Each flight is listed here once play resumes."
    style.max-height="20rem"
  >
    view cell(row, field) {
      match Statistic.from_name(field) {
        some(statistic) => if dry_ink.flight(row.id) is some(flight) { "{statistic.text(flight)}" }
        none => <button class="link row-link" on.click={lookback.open(row.id)}>
          {titles.of_flight(row.number)}
        </button>
      }
    }
  </data_table.Table>
}
