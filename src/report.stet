// The tables that are printed on the terminal.
import unicode
import ./forecast { Forecast }
import ./units

pub fn text(forecast: Forecast) -> Text {
  var rows: List<List<Text>> = [["Ash in kg", "Released", "Airborne", "Fallen", "Off the map"]]
  for snapshot in forecast.snapshots {
    ledger = snapshot.ledger
    masses = [ledger.released, ledger.airborne, ledger.fallen, ledger.off_map]
    rows.push([units.time_label(snapshot.time)] + masses.map(mass => mass.with_commas()))
  }

  unicode.format_table(rows, [:left, :right, :right, :right, :right])
}
