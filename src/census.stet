// Where all the ash is at one time, in whole kilograms.
import ./grid { Grid }
import ./motion { is_on_map }
import ./tally { Deposits, Tally }
import ./units { Kilograms, Minute }

// What has become of the particles that have been born.
pub data Fates { airborne: Kilograms = 0, fallen: Kilograms = 0, off_map: Kilograms = 0 }

// The totals that the user is shown.
pub data Ledger { released: Int, airborne: Kilograms, fallen: Kilograms, off_map: Kilograms }
  where released == airborne + fallen + off_map

// Claims check the counting against a list of these, which the program never makes.
pub spec data Particle { x: F32, y: F32, z: F32, mass: Int } where mass >= 0

pub spec type Fate = airborne | fallen | off_map

pub spec fn Particle.fate(self, grid: Grid) -> Fate {
  if not is_on_map(@x, @y, grid.edge()) { :off_map } else if @z > 0.0 { :airborne } else { :fallen }
}

pub spec fn Particle.cell(self, grid: Grid) -> Int { grid.cell_at(@x, @y, @z) }

pub spec fn total_mass(particles: [Particle]) -> Int { particles.sum(particle => particle.mass) }

pub spec fn mass_that_is(particles: [Particle], grid: Grid, fate: Fate) -> Int {
  particles.sum(particle => if particle.fate(grid) == fate { particle.mass } else { 0 })
}

pub spec fn mass_in(particles: [Particle], grid: Grid, fate: Fate, cell: Int) -> Int {
  particles.sum(particle => if particle.fate(grid) == fate and particle.cell(grid) == cell {
    particle.mass
  } else {
    0
  })
}

pub spec fn Fates.are_those_of(self, particles: [Particle], grid: Grid) -> Bool {
  @airborne == mass_that_is(particles, grid, :airborne)
    and @fallen == mass_that_is(particles, grid, :fallen)
    and @off_map == mass_that_is(particles, grid, :off_map)
}

// One batch's part of a census.
pub data Sighting {
  time: Minute,
  fates: Fates,
  air: Deposits,
  ground: Deposits,
  particles: ProofOnly<List<Particle>>,
}

pub spec fn Sighting.is_right(self, grid: Grid, with_ground: Bool) -> Bool {
  @fates.are_those_of(@particles, grid)
    and (every cell: Size {
      @air.mass_in(cell) == mass_in(@particles, grid, :airborne, cell)
    })
    and (not with_ground or every cell: Size {
      @ground.mass_in(cell) == mass_in(@particles, grid, :fallen, cell)
    })
}

pub data Census { fates: Fates = Fates {}, air: Tally, ground: Tally }

// The order in which sightings are added makes no difference.
pub fn Census.add(edit self, sighting: Sighting) {
  @fates.airborne += sighting.fates.airborne
  @fates.fallen += sighting.fates.fallen
  @fates.off_map += sighting.fates.off_map
  @air.add(sighting.air)
  @ground.add(sighting.ground)
}
