// Carries all of an eruption's particles to the chosen times, on every core.
//
// Particles don't affect each other, so a batch of them is made, flown past all the times, counted
// and dropped. Memory then goes on a census for each time, and not on particles. If there are too
// many times for that to pay, they're split into legs, and the batches are kept between those.
part proofs/plume

import cores
import random
import ./batch { Batch, Sighting, Stream, usual_size }
import ./census { Census, Ledger }
import ./course { Course }
import ./fates { Fates, total_mass }
import ./grid { Grid, cells_per_square, far_edge }
import ./noise
import ./release { Particles, Release }
import ./scenario { Scenario }
import ./tally { Tally }
import ./units { Kilograms, Minute }

const bytes_per_particle = 21

// A batch's sightings wait in memory until its leg is over.
const max_leg_times = 128

pub type Plume {
  pub readonly grid: Grid,
  streams: List<Stream>,
  batch_size: Particles,
  pub readonly mass: Kilograms,
  pub readonly duration: Minute,
}
  claim @streams.sum(stream => stream.release.mass) == @mass
  claim every stream in @streams { stream.release.duration == @duration }
  // Particles stop at the far edge, however far the map reaches.
  claim every stream in @streams { identical(stream.course.edge, far_edge(@grid.square_km)) }

// What's been released by then. It goes by the clock alone, and doesn't look at a particle.
pub spec fn Plume.released_by(self, now: Minute) -> Int {
  @streams.sum(stream => stream.release.released_below(stream.release.particles, now))
}

// A stream's particles in `first..end`, and their batch if an earlier leg has made it.
type Job { stream: Int, first: Int, end: Int, batch: Batch? = none }

// The particles that a job has, and whether they're kept for another leg. Only proofs need these,
// but the prover can't follow a proof-only list through `fly_leg`'s fold.
data Share { release: Release, first: Int, end: Int, is_kept: Bool }

spec fn Share.released_by(self, now: Minute) -> Int {
  @release.released_below(@end, now) - @release.released_below(@first, now)
}

spec fn share_in(batch: Batch, is_kept: Bool) -> Share {
  Share { release: batch.release, first: batch.first, end: batch.end, is_kept }
}

spec fn Plume.share_of(self, job: Job, is_kept: Bool) -> Share {
  opaque
  if job.batch is some(batch) { return share_in(batch, is_kept) }
  stream = @streams.get(job.stream) else return empty_share(is_kept)
  Share { release: stream.release, first: job.first, end: job.end, is_kept }
}

// A spec function needs an answer even for a job whose stream doesn't exist, though `jobs` makes
// none. This share has no particles, so it adds nothing to a sum, and any release would do.
spec fn empty_share(is_kept: Bool) -> Share {
  no_ash = Release { micrometers: 0.0, mass: 0, particles: 1, duration: 1 }
  Share { release: no_ash, first: 0, end: 0, is_kept }
}

// Between them, these jobs have all of the ash.
spec fn Plume.is_shared_among(self, jobs: [Job]) -> Bool {
  every now: Minute {
    jobs.sum(job => @share_of(job, true).released_by(now)) == @released_by(now)
  }
}

// What a job comes to in one leg: a sighting for each time, and the job if there's another leg.
type Outcome { job: Job?, sightings: List<Sighting>, share: Share }
  claim every sighting in @sightings {
    total_mass(sighting.particles) == @share.released_by(sighting.time)
  }
  claim match @job {
    some(job) => job.batch is some(batch) and identical(share_in(batch, true), @share)
    none => not @share.is_kept
  }

// Each census, and the jobs that are kept, have just the ash of the shares that have been added.
type Leg {
  kept: List<Job> = [],
  censuses: List<Census>,
  blanks: ProofOnly<List<Census>>,
  added: List<Share> = [],
}
  claim @censuses.size == @blanks.size
  claim every i, census in @censuses {
    census.is_like(@blanks[i])
      and total_mass(census.particles) == @added.sum(share => share.released_by(census.time))
  }
  claim every job in @kept { job.batch is not none }
  claim every now: Minute {
    @kept.sum(job => if job.batch is some(batch) {
      share_in(batch, true).released_by(now)
    } else {
      0
    }) == @added.sum(share => if share.is_kept { share.released_by(now) } else { 0 })
  }

pub fn Plume.new(
  scenario: Scenario,
  grid: Grid,
  particles: Particles,
  seed: u64,
  batch_size: Particles = usual_size,
) -> Plume {
  claim result.mass == scenario.mass, result.duration == scenario.duration, result.grid == grid

  // Particles are numbered in one series that starts where the seed says, so no two share a key.
  var rng = random.new(seed)
  var first_number = u32.wrap(rng.next()), streams = List<Stream>()

  // allow(slow-guard): The shares are added up once in a run.
  releases = release.plan(scenario, particles)
  for planned in releases {
    streams.push(Stream {
      release: planned,
      course: Course.new(scenario.winds, planned.micrometers, far_edge(grid.square_km)),
      height: scenario.height,
      first_number,
    })

    first_number = first_number +% u32(planned.particles)
  }

  Plume { grid, streams, batch_size, mass: scenario.mass, duration: scenario.duration }
}

// What's been released goes by the clock alone, and doesn't look at a particle. `carry` proves that
// its censuses add up to that, so the check that a Ledger makes of itself is a second defense.
pub fn Plume.ledger(self, census: Census) -> Ledger {
  claim result.released == @released_by(census.time)
  claim Fates { airborne: result.airborne, fallen: result.fallen, off_map: result.off_map }
    == census.fates
  claim if census.time >= @duration { result.released == @mass }

  Fates { airborne, fallen, off_map } = census.fates
  released = @streams.sum(stream => stream.release.released_by(census.time))
  Ledger { released, airborne, fallen, off_map }
}

// Passes `look` the censuses of each leg in turn, so that it gets one for each time, and says how
// many came before them. The tallies begin as copies of `air` and `ground`, though only the last
// time's has the ground. Legs are planned for each time's air to take `bytes_per_time`.
pub fn Plume.carry(
  self,
  times: [Minute],
  air: Tally,
  ground: Tally,
  bytes_per_time: Int,
  look: fn(Int, [Census]),
) {
  proved require air.grid == @grid, ground.grid == @grid, air.is_empty(), ground.is_empty()
  claim before pass_on(_, censuses, _) {
    every census in censuses { total_mass(census.particles) == @released_by(census.time) }
  }

  salts = noise.salts(times.last() else 0)
  var jobs = @jobs(), done = 0
  per_leg = @times_per_leg(times.size, bytes_per_time)
  while done < times.size {
    invariant 0 <= done <= times.size
    invariant done == times.size or @is_shared_among(jobs)

    spec old_jobs = jobs
    leg_times = times[done..min(done + per_leg, times.size)]
    is_last = done + leg_times.size == times.size
    var censuses = leg_times.map(time => Census.new(time, air, Tally.new(@grid, 0, 0)))
    if is_last {
      censuses[censuses.size - 1] = Census.new(times[times.size - 1], air, ground)
    }

    leg = @fly_leg(jobs, censuses, salts, leg_times, not is_last)
    proof adds_up(self, old_jobs, leg, not is_last)
    Leg { kept, censuses: counted, .. } = take leg
    pass_on(done, counted, look)
    (jobs, done) = (kept, done + leg_times.size)
  }
}

// This gives the call a name, for `carry`'s claim.
inline fn pass_on(done: Int, censuses: [Census], look: fn(Int, [Census])) { look(done, censuses) }

// Jobs run side by side, and are counted in the order that they were taken. Proofs can rely on each
// being counted once only because that order is fixed.
fn Plume.fly_leg(
  self,
  take jobs: List<Job>,
  take censuses: List<Census>,
  salts: [u32],
  times: [Minute],
  is_kept: Bool,
) -> Leg {
  proved require every census in censuses { census.particles.size == 0 }
  claim identical(result.blanks, censuses)
  claim identical(result.added, jobs.reversed().map(job => @share_of(job, is_kept)))

  blanks: ProofOnly<List<Census>> = proof_only(censuses)
  (leg, _left) = cores.fold_stream(
    jobs,
    (edit waiting) => waiting.pop(),
    :in_order,
    Leg { censuses, blanks },
    (take job) => @fly(job, salts, times, is_kept),
    (edit so_far, take outcome) => so_far.add(outcome),
  )

  // No invariant can name a fold's total, so these say which ones to look for.
  prove _left.size == 0
  prove leg.added.size == (old jobs).size
  leg
}

fn Leg.add(edit self, take outcome: Outcome) {
  require outcome.sightings.size == @censuses.size
  claim identical(@blanks, old @blanks), identical(@added, old @added + [outcome.share])

  spec before = self
  Outcome { job, sightings, share } = take outcome
  for i, sighting in sightings {
    invariant @censuses.size == before.censuses.size
    invariant every j, census in @censuses {
      census.is_like(before.censuses[j])
        and total_mass(census.particles)
          == total_mass(before.censuses[j].particles)
            + if j < i { share.released_by(census.time) } else { 0 }
    }

    @censuses[i].add(sighting)
  }

  if take job is some(unfinished) { @kept.push(unfinished) }
  @added.push(share)
}

fn Plume.jobs(self) -> List<Job> {
  claim @is_shared_among(result)

  var jobs = List<Job>()
  for i, stream in @streams {
    invariant every now: Minute {
      jobs.sum(job => @share_of(job, true).released_by(now)) == @streams[..i].sum(
        earlier => earlier.release.released_below(earlier.release.particles, now)
      )
    }

    spec before = jobs
    prove every now: Minute { stream.release.released_below(0, now) == 0 } by {
      unfold stream.release.released_below(0, now)
    }

    var first = 0
    while first < stream.release.particles {
      invariant 0 <= first <= stream.release.particles
      invariant every now: Minute {
        jobs.sum(job => @share_of(job, true).released_by(now))
          == before.sum(job => @share_of(job, true).released_by(now))
            + stream.release.released_below(first, now)
      }

      end = min(first + @batch_size, stream.release.particles)
      jobs.push(Job { stream: i, first, end })
      first = end
    }
  }

  jobs
}

// At that many bytes each, a leg's times never take more memory than it would to hold all the
// particles and an Int for each cell.
fn Plume.times_per_leg(self, times: Int, bytes_per_time: Int) -> Int {
  claim result > 0

  cell_bytes = 8 * @grid.squares() * cells_per_square
  particle_bytes = bytes_per_particle * @streams.sum(stream => stream.release.particles)
  fits = times * bytes_per_time <= cell_bytes + particle_bytes
  (if fits { times } else { cell_bytes / bytes_per_time }).clamp(1, max_leg_times)
}

fn Plume.fly(self, take job: Job, salts: [u32], times: [Minute], is_kept: Bool) -> Outcome {
  claim identical(result.share, @share_of(job, is_kept))

  Job { stream: number, first, end, batch: earlier } = take job
  stream = @streams[number]
  var batch = earlier else Batch.new(stream, first, end)
  share = Share { release: batch.release, first: batch.first, end: batch.end, is_kept }
  var sightings = List<Sighting>()
  for i, time in times {
    batch.fly(stream.course, salts, time)
    sightings.push(batch.sight(@grid, not is_kept and i == times.size - 1))
  }

  Outcome {
    job: if is_kept { Job { stream: number, first, end, batch } } else { none },
    sightings,
    share,
  }
}
