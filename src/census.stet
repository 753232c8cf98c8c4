// Where all the ash is at one time, in whole kilograms.
import ./batch { Sighting }
import ./fates { Fate, Fates, Particle, mass_in }
import ./tally { Tally }
import ./units { Kilograms, Minute }

// The totals that the user is shown.
pub data Ledger { released: Int, airborne: Kilograms, fallen: Kilograms, off_map: Kilograms }
  where released == airborne + fallen + off_map

pub type Census {
  pub readonly time: Minute,
  pub readonly fates: Fates = Fates {},
  pub readonly air: Tally,
  pub readonly ground: Tally,
  pub readonly particles: ProofOnly<List<Particle>> = proof_only([]),  // All that have been added.
}
  claim @fates.are_those_of(@particles, @air.grid), @ground.grid == @air.grid
  claim is_tally_of(@air, @particles, :airborne), is_tally_of(@ground, @particles, :fallen)

pub spec fn is_tally_of(tally: Tally, particles: [Particle], fate: Fate) -> Bool {
  every cell in 0..tally.cells() {
    tally.counted(cell) == min(mass_in(particles, tally.grid, fate, cell), tally.cap)
  }
}

pub spec fn Census.is_like(self, other: Census) -> Bool {
  @time == other.time and @air.is_like(other.air) and @ground.is_like(other.ground)
}

pub fn Census.new(time: Minute, take air: Tally, take ground: Tally) -> Census {
  proved require air.is_empty(), ground.is_empty(), ground.grid == air.grid
  claim result.time == time,
    result.air.is_like(air),
    result.ground.is_like(ground),
    result.particles.size == 0

  Census { time, air, ground }
}

// The order in which sightings are added makes no difference. It's called inside a fold, where a
// proof can't see which census a sighting was meant for, so that much is checked.
pub fn Census.add(edit self, sighting: Sighting) {
  require sighting.time == @time,
    sighting.grid == @air.grid,
    sighting.with_ground or @ground.levels == 0
  claim @is_like(old self), identical(@particles, old @particles + sighting.particles)

  @fates.airborne += sighting.fates.airborne
  @fates.fallen += sighting.fates.fallen
  @fates.off_map += sighting.fates.off_map
  @air.add(sighting.air)
  @ground.add(sighting.ground)
  @particles = proof_only(@particles + sighting.particles)
}
