// The report that's printed on the terminal: two tables, and then any advisory.
import unicode
import ./advisory
import ./bands { concentration_text }
import ./forecast { Forecast, Request }
import ./scenario { Scenario }
import ./units

pub fn text(scenario: Scenario, request: Request, forecast: Forecast) -> Text {
  tables = "{ledgers(forecast)}\n{areas(request, forecast)}"
  if request.advisory_step is none { return tables }
  "{tables}\n{advisory.text(scenario, request, forecast)}"
}

fn ledgers(forecast: Forecast) -> Text {
  var rows: List<List<Text>> = [["Ash in kg", "Released", "Airborne", "Fallen", "Off the map"]]
  for snapshot in forecast.snapshots {
    ledger = snapshot.ledger
    masses = [ledger.released, ledger.airborne, ledger.fallen, ledger.off_map]
    rows.push([units.time_label(snapshot.time)] + masses.map(mass => mass.with_commas()))
  }

  format(rows)
}

fn areas(request: Request, forecast: Forecast) -> Text {
  title = "km² above {concentration_text(request.limit)} mg/m³"
  var rows: List<List<Text>> = [[title] + request.bands.map(band => "{band}")]
  for snapshot in forecast.snapshots {
    sizes = snapshot.clouds.map(cloud => cloud.area_km2.with_commas())
    rows.push([units.time_label(snapshot.time)] + sizes)
  }

  format(rows)
}

fn format(rows: [List<Text>]) -> Text {
  unicode.format_table(rows, List.filled_by(rows[0].size, i => if i == 0 { :left } else { :right }))
}
