// Runs an eruption to each of the chosen times, and keeps what the user is shown.
import ./census { Ledger }
import ./grid { Grid }
import ./plume { Plume }
import ./release { Particles }
import ./scenario { Scenario }
import ./units { Minute }

pub data Request { times: List<Minute>, grid: Grid, particles: Particles, seed: u64 }
  where not times.is_empty(), times.is_sorted()

pub data Snapshot { time: Minute, ledger: Ledger }

pub data Forecast { snapshots: List<Snapshot> }

pub fn run(scenario: Scenario, request: Request) -> Forecast {
  claim result.snapshots.size == request.times.size
  claim every snapshot in result.snapshots { is_balanced(snapshot, scenario) }

  var plume = Plume.new(scenario, request.grid, request.particles, request.seed)
  var snapshots = List<Snapshot>()
  for time in request.times {
    plume.advance_to(time)
    census = plume.census()
    snapshots.push(Snapshot { time, ledger: census.ledger() })
  }

  Forecast { snapshots }
}

// No ash appears or vanishes, and all of it is out once the eruption is over.
spec fn is_balanced(snapshot: Snapshot, scenario: Scenario) -> Bool {
  Ledger { released, airborne, fallen, off_map } = snapshot.ledger
  released == airborne + fallen + off_map
    and (snapshot.time < scenario.duration or released == scenario.mass)
}
