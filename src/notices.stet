// What the user is told beside the results: what each time leaves out, and the warnings.
import ./bands { flight_level, usual_top }
import ./forecast { Forecast, Request, Snapshot }
import ./grid { cell_meters_deep }
import ./release
import ./scenario { Scenario }

// The notes for a time's map, which are also the remarks in its part of the advisory.
pub fn air_notes(snapshot: Snapshot) -> List<Text> {
  var notes = List<Text>()
  if snapshot.has_high_ash {
    notes.push("Ash above {flight_level(usual_top)} is left out")
  }

  notes + map_notes(snapshot)
}

// The notes that any map has, even that of fallen ash.
pub fn map_notes(snapshot: Snapshot) -> List<Text> {
  if snapshot.ledger.off_map == 0 { [] } else { ["Ash off the map is left out"] }
}

// These are known before the run, so the user needn't wait for them.
pub fn early_warnings(eruption: Scenario, request: Request) -> List<Text> {
  var warnings = List<Text>()
  if has_too_few_particles(eruption, request) {
    warnings.push("one particle is enough to put a cell above the limit, so try more --particles")
  }

  if has_high_column(eruption, request) { warnings.push(height_warning("the column rises")) }
  warnings
}

// High ash is no news after a warning about the column.
pub fn late_warning(eruption: Scenario, request: Request, forecast: Forecast) -> Text? {
  has_high_ash = forecast.snapshots.any(snapshot => snapshot.has_high_ash)
  if not has_high_ash or has_high_column(eruption, request) { return none }
  height_warning("some ash drifts")
}

fn height_warning(what_happens: Str) -> Text {
  "{what_happens} above {flight_level(usual_top)}, so use --band to see the ash up there"
}

fn has_too_few_particles(eruption: Scenario, request: Request) -> Bool {
  most = bands.most_allowed(request.grid, request.limit)

  // allow(slow-guard): The shares are only added up once more.
  release.plan(eruption, request.particles).any(planned => planned.heaviest_particle() > most)
}

fn has_high_column(eruption: Scenario, request: Request) -> Bool {
  request.seeks_high_ash and eruption.height > usual_top * cell_meters_deep
}
