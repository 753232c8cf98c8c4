// Runs an eruption to each of the chosen times, and keeps what the user is shown.
part proofs/forecast

import parallel
import ./bands { Band, Concentration, high_band, is_above, usual_bands }
import ./census { Census, Ledger }
import ./clusters
import ./fallout { Contour }
import ./fates { Fates, Particle, mass_in }
import ./grid { Grid, cells_per_square }
import ./outline { Region }
import ./plume { Plume }
import ./polygon { Polygon }
import ./position { Step }
import ./release { Particles }
import ./rounding { RoundedPolygon, has_round_corners }
import ./scenario { Location, Scenario }
import ./shapes { Point, Ring, column_of, encloses, is_center, row_of, surrounds }
import ./sheet { Sheet }
import ./tally { has_cell }
import ./units { Minute }

pub data Request {
  times: List<Minute>,
  bands: List<Band>,
  limit: Concentration,
  grid: Grid,
  particles: Particles,
  seed: u64,
  seeks_high_ash: Bool = false,
  advisory_step: Step? = none,  // Asks for an advisory, with its corners rounded to this.
} where not times.is_empty(), times.is_sorted(), not seeks_high_ash or bands == usual_bands

// The ash that's above the limit in one band. Its area is that of the squares, without the margin
// that the outlines leave around them.
pub data Cloud {
  band: Band,
  area_km2: Int,
  outlines: List<Ring>,
  polygons: List<RoundedPolygon>?,  // It's none without an advisory, and empty for clear air.
}

pub data Snapshot {
  time: Minute,
  ledger: Ledger,
  clouds: List<Cloud>,
  has_high_ash: Bool,  // It was sought, and a cell of `high_band` is above the limit.
  particles: ProofOnly<List<Particle>>,  // Those that were counted.
}

// The fallen ash is as it lies at the last of the times.
pub data Forecast { snapshots: List<Snapshot>, fallen: List<Contour> }

pub fn run(scenario: Scenario, request: Request) -> Forecast {
  claim result.snapshots.size == request.times.size
  claim every i, snapshot in result.snapshots { snapshot.time == request.times[i] }
  claim every snapshot in result.snapshots { is_balanced(snapshot, scenario) }
  claim every snapshot in result.snapshots { shows_its_particles(snapshot, request) }
  claim every snapshot in result.snapshots { tells_of_high_ash(snapshot, request) }
  claim if request.seeks_high_ash {
    every snapshot in result.snapshots { hides_no_ash(snapshot, request.grid, request.limit) }
  }

  claim fallout.are_contours_of(
    result.fallen,
    result.snapshots[request.times.size - 1].particles,
    request.grid,
  )

  plume = Plume.new(scenario, request.grid, request.particles, request.seed)
  counted = if request.seeks_high_ash { request.bands + [high_band] } else { request.bands }
  air = bands.tally_for(request.grid, counted, request.limit)
  ground = fallout.tally_for(request.grid)

  // The high air is mostly empty. Allowing for it to fill would make ordinary runs keep all their
  // particles, which takes ten times the memory.
  bytes_per_time = bands.tally_for(request.grid, request.bands, request.limit).most_bytes()
  var snapshots = List<Snapshot>(), fallen = List<Contour>()
  plume.carry(request.times, air, ground, bytes_per_time, (done, censuses) => {
    invariant snapshots.size == done
    invariant every i, snapshot in snapshots {
      i < request.times.size
        and snapshot.time == request.times[i]
        and is_balanced(snapshot, scenario)
        and shows_its_particles(snapshot, request)
        and tells_of_high_ash(snapshot, request)
    }

    invariant if done == request.times.size {
      fallout.are_contours_of(fallen, snapshots[done - 1].particles, request.grid)
    }

    snapshots.append(
      parallel.map(censuses, census => snapshot_of(census, plume, request, scenario.vent))
    )
    if done + censuses.size == request.times.size {
      fallen = fallout.contours(censuses[censuses.size - 1])
    }
  })

  prove every snapshot in snapshots {
    if request.seeks_high_ash { hides_no_ash(snapshot, request.grid, request.limit) }
  } by {
    bands_leave_no_gap(snapshot, request)
  }

  Forecast { snapshots, fallen }
}

fn snapshot_of(census: Census, plume: Plume, request: Request, vent: Location) -> Snapshot {
  claim result.time == census.time, identical(result.particles, census.particles)
  claim census.time < plume.duration or result.ledger.released == plume.mass

  // Every census is of the request's grid, and `run`'s proof has to show that to use this claim. It
  // can't be a `proved require`, since `Plume.carry` is proved for any request that its closure
  // could hold.
  claim if census.air.grid == request.grid {
    shows_its_particles(result, request) and tells_of_high_ash(result, request)
  }

  Snapshot {
    time: census.time,
    ledger: plume.ledger(census),
    clouds: request.bands.map(band => cloud_in(census, band, request, vent)),
    has_high_ash: request.seeks_high_ash and has_ash_in(census, high_band, request.limit),
    particles: census.particles,
  }
}

fn cloud_in(census: Census, band: Band, request: Request, vent: Location) -> Cloud {
  claim result.band == band
  claim outlines_the_ash(result, census.particles, census.air.grid, request.limit)
  claim has_its_polygons(result, census.particles, census.air.grid, request)

  (grid, region) = (census.air.grid, region_in(census, band, request.limit))
  polygons = request.advisory_step.map(step => {
    rounding.round(clusters.polygons(region, grid.square_km), region, Sheet { vent, grid }, step)
  })

  area_km2 = region.count() * grid.square_km.pow(2)
  Cloud { band, area_km2, outlines: region.enclose(), polygons }
}

fn has_ash_in(census: Census, band: Band, limit: Concentration) -> Bool {
  claim result == is_any_affected(band, census.particles, census.air.grid, limit)

  not region_in(census, band, limit).is_empty()
}

fn region_in(census: Census, band: Band, limit: Concentration) -> Region {
  claim every column: Int {
    every row: Int {
      result.includes(column, row)
        == is_affected(column, row, band, census.particles, census.air.grid, limit)
    }
  } by {
    cap_hides_nothing(census, band, limit, column, row)
  }

  bands.affected(census.air, band, limit)
}

// No ash appears or vanishes, and all of it is out once the eruption is over.
spec fn is_balanced(snapshot: Snapshot, scenario: Scenario) -> Bool {
  Ledger { released, airborne, fallen, off_map } = snapshot.ledger
  released == airborne + fallen + off_map
    and (snapshot.time < scenario.duration or released == scenario.mass)
}

// Its ledger and a cloud for each band, in order, are all true of the same particles.
spec fn shows_its_particles(snapshot: Snapshot, request: Request) -> Bool {
  opaque
  Snapshot { ledger, clouds, particles, .. } = snapshot
  fates = Fates { airborne: ledger.airborne, fallen: ledger.fallen, off_map: ledger.off_map }
  fates.are_those_of(particles, request.grid)
    and clouds.size == request.bands.size
    and every i, cloud in clouds {
      cloud.band == request.bands[i]
        and outlines_the_ash(cloud, particles, request.grid, request.limit)
        and has_its_polygons(cloud, particles, request.grid, request)
    }
}

spec fn tells_of_high_ash(snapshot: Snapshot, request: Request) -> Bool {
  opaque
  snapshot.has_high_ash
    == (request.seeks_high_ash
      and is_any_affected(high_band, snapshot.particles, request.grid, request.limit))
}

// However high it is, a cell above the limit is inside its band's outlines, or there's high ash.
spec fn hides_no_ash(snapshot: Snapshot, grid: Grid, limit: Concentration) -> Bool {
  opaque
  snapshot.has_high_ash or every center: Point {
    (column, row) = (column_of(center), row_of(center))
    every level in 0..cells_per_square {
      mass = mass_in(snapshot.particles, grid, :airborne, grid.number_of(column, row, level))
      if is_center(center) and grid.has_square(column, row) and is_above(mass, grid, limit) {
        any cloud in snapshot.clouds {
          cloud.band.bottom <= level < cloud.band.top and encloses(cloud.outlines, center)
        }
      }
    }
  }
}

// Each affected square is wholly inside the outlines, and any that they surround is near one.
spec fn outlines_the_ash(
  cloud: Cloud,
  particles: [Particle],
  grid: Grid,
  limit: Concentration,
) -> Bool {
  opaque
  every center: Point {
    (column, row) = (column_of(center), row_of(center))
    if is_center(center) {
      (not is_affected(column, row, cloud.band, particles, grid, limit)
          or encloses(cloud.outlines, center))
        and (not surrounds(cloud.outlines, center) or any x in column - 1..=column + 1 {
          any y in row - 1..=row + 1 { is_affected(x, y, cloud.band, particles, grid, limit) }
        })
    }
  }
}

// It has polygons just when there's an advisory. They take in its ash, and have round corners.
spec fn has_its_polygons(
  cloud: Cloud,
  particles: [Particle],
  grid: Grid,
  request: Request,
) -> Bool {
  opaque
  step = request.advisory_step else return cloud.polygons is none
  polygons = cloud.polygons else return false
  exact = polygons.map(polygon => polygon.exact)
  fence_the_ash(exact, cloud.band, particles, grid, request.limit)
    and every polygon in polygons { has_round_corners(polygon.exact, polygon.corners, step) }
}

// Each affected square is inside all the sides of one polygon, with 10 km to spare.
spec fn fence_the_ash(
  polygons: [Polygon],
  band: Band,
  particles: [Particle],
  grid: Grid,
  limit: Concentration,
) -> Bool {
  opaque
  every column: Int {
    every row: Int {
      if is_affected(column, row, band, particles, grid, limit) {
        clusters.is_fenced_in(polygons, column, row, grid.square_km)
      }
    }
  }
}

// Whether the airborne particles in one of a square's cells in the band are above the limit.
spec fn is_affected(
  column: Int,
  row: Int,
  band: Band,
  particles: [Particle],
  grid: Grid,
  limit: Concentration,
) -> Bool {
  grid.has_square(column, row) and any level in band.bottom..band.top {
    is_above(mass_in(particles, grid, :airborne, grid.number_of(column, row, level)), grid, limit)
  }
}

spec fn is_any_affected(
  band: Band,
  particles: [Particle],
  grid: Grid,
  limit: Concentration,
) -> Bool {
  opaque
  any column: Int {
    any row: Int { is_affected(column, row, band, particles, grid, limit) }
  }
}
