// Carries all of an eruption's particles to the chosen times, on every core.
//
// Particles don't affect each other, so a batch of them is made, flown past all the times, counted
// and dropped. Memory then goes on a census for each time, and not on particles. If there are too
// many times for that to pay, they're split into legs, and the batches are kept between those.
import cores
import random
import ./batch { Batch, Stream, usual_size }
import ./census { Census, Fates, Ledger, Sighting }
import ./course { Course }
import ./grid { Grid, cells_per_square }
import ./noise
import ./release { Particles }
import ./scenario { Scenario }
import ./tally { Tally }
import ./units { Kilograms, Minute }

const bytes_per_particle = 21

// A batch's sightings wait in memory until its leg is over.
const max_leg_times = 128

pub type Plume {
  grid: Grid,
  streams: List<Stream>,
  batch_size: Particles,
  pub readonly mass: Kilograms,
  pub readonly duration: Minute,
}
  claim @streams.sum(stream => stream.release.mass) == @mass
  claim every stream in @streams { stream.release.duration == @duration }

// A stream's particles in `first..end`, and their batch if an earlier leg has made it.
type Job { stream: Int, first: Int, end: Int, batch: Batch? = none }

type Leg { kept: List<Job> = [], censuses: List<Census> }

pub fn Plume.new(
  scenario: Scenario,
  grid: Grid,
  particles: Particles,
  seed: u64,
  batch_size: Particles = usual_size,
) -> Plume {
  claim result.mass == scenario.mass, result.duration == scenario.duration

  // Particles are numbered in one series that starts where the seed says, so no two share a key.
  var rng = random.new(seed)
  var first_number = u32.wrap(rng.next()), streams = List<Stream>()

  // allow(slow-guard): The shares are added up once in a run.
  releases = release.plan(scenario, particles)
  for planned in releases {
    streams.push(Stream {
      release: planned,
      course: Course.new(scenario.winds, planned.micrometers, grid.edge()),
      height: scenario.height,
      first_number,
    })

    first_number = first_number +% u32(planned.particles)
  }

  Plume { grid, streams, batch_size, mass: scenario.mass, duration: scenario.duration }
}

// What's been released goes by the clock alone, and doesn't look at a particle. So this panics if
// the census has lost or invented any ash.
pub fn Plume.ledger(self, now: Minute, fates: Fates) -> Ledger {
  claim if now >= @duration { result.released == @mass }

  Fates { airborne, fallen, off_map } = fates
  released = @streams.sum(stream => stream.release.released_by(now))
  Ledger { released, airborne, fallen, off_map }
}

// Passes `look` the censuses of each leg in turn, so that it gets one for each time. The
// tallies begin as copies of `air` and `ground`, though only the last time's has the ground.
pub fn Plume.carry(self, times: [Minute], air: Tally, ground: Tally, look: fn([Census])) {
  salts = noise.salts(times.last() else 0)
  var jobs = @jobs(), done = 0
  for leg_times in times.chunks(@times_per_leg(times.size, air)) {
    done += leg_times.size
    is_last = done == times.size
    var censuses = leg_times.map(_ => Census { air, ground: Tally.new(@grid, 0, 0) })
    if is_last { censuses[censuses.size - 1].ground = ground }

    Leg { kept, censuses: counted } = @fly_leg(jobs, censuses, salts, leg_times, is_last)
    look(counted)
    jobs = kept
  }
}

// Jobs run side by side, and are counted in the order that they were taken. Proofs can rely on each
// being counted once only because that order is fixed.
fn Plume.fly_leg(
  self,
  take jobs: List<Job>,
  take censuses: List<Census>,
  salts: [u32],
  times: [Minute],
  is_last: Bool,
) -> Leg {
  (leg, _) = cores.fold_stream(
    jobs,
    (edit waiting) => waiting.pop(),
    :in_order,
    Leg { censuses },
    (take job) => @fly(job, salts, times, is_last),
    (edit so_far, take outcome) => {
      (job, sightings) = take outcome
      for i, sighting in sightings { so_far.censuses[i].add(sighting) }
      if take job is some(unfinished) { so_far.kept.push(unfinished) }
    },
  )

  leg
}

fn Plume.jobs(self) -> List<Job> {
  var jobs = List<Job>()
  for i, stream in @streams {
    count = stream.release.particles
    for first in 0..count by @batch_size {
      jobs.push(Job { stream: i, first, end: min(first + @batch_size, count) })
    }
  }

  jobs
}

// Even if ash fills the map, this never takes more memory than it would to hold all the particles
// and an Int for each cell.
fn Plume.times_per_leg(self, times: Int, air: Tally) -> Int {
  cell_bytes = 8 * @grid.squares() * cells_per_square
  particle_bytes = bytes_per_particle * @streams.sum(stream => stream.release.particles)
  fits = times * air.most_bytes() <= cell_bytes + particle_bytes
  (if fits { times } else { cell_bytes / air.most_bytes() }).clamp(1, max_leg_times)
}

// Returns the job if there's another leg to come, and a sighting for each time.
fn Plume.fly(
  self,
  take job: Job,
  salts: [u32],
  times: [Minute],
  is_last: Bool,
) -> (Job?, List<Sighting>) {
  Job { stream: number, first, end, batch: earlier } = take job
  stream = @streams[number]
  var batch = earlier else Batch.new(stream, first, end)
  var sightings = List<Sighting>()
  for i, time in times {
    batch.fly(stream.course, salts, time)
    sightings.push(batch.sight(@grid, is_last and i == times.size - 1))
  }

  (if is_last { none } else { Job { stream: number, first, end, batch } }, sightings)
}
