// Runs an eruption to each of the chosen times, and keeps what the user is shown.
import parallel
import ./bands { Band, Concentration }
import ./census { Fates, Ledger }
import ./fallout { Contour }
import ./grid { Grid }
import ./shapes { Ring }
import ./plume { Plume }
import ./release { Particles }
import ./scenario { Scenario }
import ./tally { Tally }
import ./units { Minute }

pub data Request {
  times: List<Minute>,
  bands: List<Band>,
  limit: Concentration,
  grid: Grid,
  particles: Particles,
  seed: u64,
} where not times.is_empty(), times.is_sorted()

// The ash that's above the limit in one band. Its area is that of the squares, without the margin
// that the outlines leave around them.
pub data Cloud { band: Band, area_km2: Int, outlines: List<Ring> }

pub data Snapshot { time: Minute, ledger: Ledger, clouds: List<Cloud> }

// The fallen ash is as it lies at the last of the times.
pub data Forecast { snapshots: List<Snapshot>, fallen: List<Contour> }

pub fn run(scenario: Scenario, request: Request) -> Forecast {
  claim result.snapshots.size == request.times.size
  claim every snapshot in result.snapshots { is_balanced(snapshot, scenario) }

  plume = Plume.new(scenario, request.grid, request.particles, request.seed)
  air = bands.tally_for(request.grid, request.bands, request.limit)
  var fates = List<Fates>(), clouds = List<List<Cloud>>(), fallen = List<Contour>()
  plume.carry(request.times, air, fallout.tally_for(request.grid), censuses => {
    fates.append(censuses.map(counted => counted.fates))
    clouds.append(parallel.map(censuses, counted => {
      request.bands.map(band => cloud_in(counted.air, band, request.limit))
    }))

    if fates.size == request.times.size {
      fallen = fallout.contours(censuses[censuses.size - 1].ground)
    }
  })

  var snapshots = List<Snapshot>()
  for i, time in request.times {
    ledger = plume.ledger(time, fates[i])
    snapshots.push(Snapshot { time, ledger, clouds: replace(edit clouds[i], []) })
  }

  Forecast { snapshots, fallen }
}

fn cloud_in(air: Tally, band: Band, limit: Concentration) -> Cloud {
  region = bands.affected(air, band, limit)
  area_km2 = region.count() * air.grid.square_km.pow(2)
  Cloud { band, area_km2, outlines: region.enclose() }
}

// No ash appears or vanishes, and all of it is out once the eruption is over.
spec fn is_balanced(snapshot: Snapshot, scenario: Scenario) -> Bool {
  Ledger { released, airborne, fallen, off_map } = snapshot.ledger
  released == airborne + fallen + off_map
    and (snapshot.time < scenario.duration or released == scenario.mass)
}
