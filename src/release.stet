// Shares an eruption's mass among particles, and says when each of them leaves the column.
part proofs/release

import ./scenario { Scenario, whole_share }
import ./units { Kilograms, Minute, portion }

// A particle takes 21 bytes, so this many take 2 GB in a run that has to keep them all.
pub const max_particles = 100_000_000

pub type Particles = Int where 1 <= it <= max_particles

// The ash of one grain size. Its particles are numbered from 0, and are born in that order at an
// even rate. Their masses differ by a kilogram at most.
pub data Release { micrometers: F64, mass: Kilograms, particles: Particles, duration: Minute }
  where duration > 0

// Each grain size gets particles in proportion to its mass, rounded up.
pub fn plan(scenario: Scenario, particles: Particles) -> List<Release> {
  require scenario.grains.sum(grain => grain.share) == whole_share
  claim result.sum(release => release.mass) == scenario.mass
  claim every release in result { release.duration == scenario.duration }

  var releases = List<Release>(), shares = 0, shared_out = 0
  for i, grain in scenario.grains {
    invariant shares == scenario.grains[..i].sum(earlier => earlier.share)
    invariant releases.sum(release => release.mass) == shared_out
    invariant if shares == whole_share { shared_out == scenario.mass }

    shares += grain.share
    so_far = portion(scenario.mass, shares, whole_share)
    releases.push(Release {
      micrometers: grain.micrometers,
      mass: so_far - shared_out,
      particles: max((particles * grain.share).ceil_div(whole_share), 1),
      duration: scenario.duration,
    })

    shared_out = so_far
  }

  releases
}

// The minute in which a particle takes its first step.
pub fn Release.birth(self, particle: Int) -> Int {
  require 0 <= particle < @particles

  particle * @duration / @particles
}

// How many particles have taken a step when the clock reaches `now`.
pub fn Release.born_by(self, now: Minute) -> Int {
  claim 0 <= result <= @particles
  claim every particle in 0..@particles { (particle < result) == (@birth(particle) < now) }

  (min(now, @duration) * @particles).ceil_div(@duration)
}

pub fn Release.mass_of_first(self, count: Int) -> Kilograms {
  require 0 <= count <= @particles
  claim result == @mass_before(count)

  portion(@mass, count, @particles)
}

pub fn Release.heaviest_particle(self) -> Kilograms { @mass.ceil_div(@particles) }

pub spec fn Release.mass_before(self, particle: Int) -> Int { @mass * particle / @particles }

pub spec fn Release.mass_of(self, particle: Int) -> Int {
  @mass_before(particle + 1) - @mass_before(particle)
}

pub spec fn Release.birth_of(self, particle: Int) -> Int { particle * @duration / @particles }

// The mass of the particles below number `end` that have taken a step when the clock reaches `now`.
pub spec fn Release.released_below(self, end: Int, now: Int) -> Int {
  opaque
  @mass_before(min(end, (min(now, @duration) * @particles).ceil_div(@duration)))
}

// Passes `visit` each particle's place in `first..end`, its birth, and whether it has a kilogram
// more than the lightest. Carrying the remainders along saves dividing for each one.
pub inline fn Release.each_particle(self, first: Int, end: Int, visit: fn(Int, Int, Bool)) {
  require 0 <= first < end <= @particles

  count = @particles
  (wait, wait_left, mass_left) = (@duration / count, @duration % count, @mass % count)
  var birth = @birth(first), wait_owed = first * wait_left % count
  var mass_owed = first * mass_left % count
  for i in 0..end - first {
    invariant birth == @birth_of(first + i) and wait_owed == (first + i) * wait_left % count
    invariant mass_owed == (first + i) * mass_left % count

    proof carries(@mass, count, first + i)
    proof carries(@duration, count, first + i)
    mass_owed += mass_left
    is_heavy = mass_owed >= count
    mass_owed -= count * Int(is_heavy)

    // `Batch.new`'s proof relies on this.
    prove @mass_of(first + i) == @mass / count + Int(is_heavy)
    visit(i, birth, is_heavy)

    wait_owed += wait_left
    birth += wait + Int(wait_owed >= count)
    wait_owed -= count * Int(wait_owed >= count)
  }
}

pub fn Release.released_by(self, now: Minute) -> Kilograms {
  claim result <= @mass, result == @released_below(@particles, now)
  claim if now == 0 { result == 0 }
  claim if now >= @duration { result == @mass }

  @mass_of_first(@born_by(now))
}
