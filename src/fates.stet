// What can become of a particle, and what it means to count particles rightly.
import ./grid { Grid }
import ./units { Kilograms }

// What has become of the particles that have been born.
pub data Fates { airborne: Kilograms = 0, fallen: Kilograms = 0, off_map: Kilograms = 0 }

// Claims check the counting against a list of these, which the program never makes.
pub spec data Particle { x: F32, y: F32, z: F32, mass: Int } where mass >= 0

pub spec type Fate = airborne | fallen | off_map

pub spec fn Particle.fate(self, grid: Grid) -> Fate {
  if not grid.extent().has(@x, @y) { :off_map } else if @z > 0.0 { :airborne } else { :fallen }
}

pub spec fn Particle.cell(self, grid: Grid) -> Int { grid.cell_at(@x, @y, @z) }

pub spec fn total_mass(particles: [Particle]) -> Int { particles.sum(particle => particle.mass) }

pub spec fn mass_that_is(particles: [Particle], grid: Grid, fate: Fate) -> Int {
  particles.sum(particle => if particle.fate(grid) == fate { particle.mass } else { 0 })
}

pub spec fn mass_in(particles: [Particle], grid: Grid, fate: Fate, cell: Int) -> Int {
  particles.sum(particle => if particle.fate(grid) == fate and particle.cell(grid) == cell {
    particle.mass
  } else {
    0
  })
}

pub spec fn Fates.are_those_of(self, particles: [Particle], grid: Grid) -> Bool {
  @airborne == mass_that_is(particles, grid, :airborne)
    and @fallen == mass_that_is(particles, grid, :fallen)
    and @off_map == mass_that_is(particles, grid, :off_map)
}
