// Runs an eruption to each of the chosen times, and keeps what the user is shown.
import parallel
import ./bands { Band, Concentration, is_above }
import ./census { Census, Ledger }
import ./fallout { Contour }
import ./fates { Particle, mass_in, total_mass }
import ./grid { Grid }
import ./shapes { Point, Ring, column_of, encloses, is_center, row_of, surrounds }
import ./plume { Plume }
import ./release { Particles }
import ./scenario { Scenario }
import ./tally { Tally }
import ./units { Minute }

pub data Request {
  times: List<Minute>,
  bands: List<Band>,
  limit: Concentration,
  grid: Grid,
  particles: Particles,
  seed: u64,
} where not times.is_empty(), times.is_sorted()

// The ash that's above the limit in one band. Its area is that of the squares, without the margin
// that the outlines leave around them.
pub data Cloud { band: Band, area_km2: Int, outlines: List<Ring> }

pub data Snapshot { time: Minute, ledger: Ledger, clouds: List<Cloud> }

// The fallen ash is as it lies at the last of the times.
pub data Forecast { snapshots: List<Snapshot>, fallen: List<Contour> }

pub fn run(scenario: Scenario, request: Request) -> Forecast {
  claim result.snapshots.size == request.times.size
  claim every i, snapshot in result.snapshots { snapshot.time == request.times[i] }
  claim every snapshot in result.snapshots { is_balanced(snapshot, scenario) }

  plume = Plume.new(scenario, request.grid, request.particles, request.seed)
  air = bands.tally_for(request.grid, request.bands, request.limit)
  var snapshots = List<Snapshot>(), fallen = List<Contour>()
  plume.carry(request.times, air, fallout.tally_for(request.grid), (done, censuses) => {
    invariant snapshots.size == done
    invariant every i, snapshot in snapshots {
      i < request.times.size
        and snapshot.time == request.times[i]
        and is_balanced(snapshot, scenario)
    }

    snapshots.append(parallel.map(censuses, counted => {
      clouds = request.bands.map(band => cloud_in(counted.air, band, request.limit))
      Snapshot { time: counted.time, ledger: plume.ledger(counted), clouds }
    }))

    if done + censuses.size == request.times.size {
      fallen = fallout.contours(censuses[censuses.size - 1].ground)
    }
  })

  Forecast { snapshots, fallen }
}

fn cloud_in(air: Tally, band: Band, limit: Concentration) -> Cloud {
  region = bands.affected(air, band, limit)
  area_km2 = region.count() * air.grid.square_km.pow(2)
  Cloud { band, area_km2, outlines: region.enclose() }
}

// No ash appears or vanishes, and all of it is out once the eruption is over.
spec fn is_balanced(snapshot: Snapshot, scenario: Scenario) -> Bool {
  Ledger { released, airborne, fallen, off_map } = snapshot.ledger
  released == airborne + fallen + off_map
    and (snapshot.time < scenario.duration or released == scenario.mass)
}
