// All of an eruption's particles, carried forward in time on every core.
import parallel
import random
import ./census { Census }
import ./grid { Grid }
import ./motion { Course, Packet, lanes, mix }
import ./release { Particles, Release }
import ./scenario { Scenario }
import ./units { Kilograms, Minute, max_minutes }

// The particles of one grain size, in the order of their births.
type Stream { release: Release, course: Course, packets: List<Packet> }

pub type Plume {
  grid: Grid,
  streams: List<Stream>,
  pub readonly now: Minute = 0,
  pub readonly mass: Kilograms,
  pub readonly duration: Minute,
}
  claim @streams.sum(stream => stream.release.mass) == @mass
  claim every stream in @streams { stream.release.duration == @duration }

pub fn Plume.new(scenario: Scenario, grid: Grid, particles: Particles, seed: u64) -> Plume {
  claim result.mass == scenario.mass, result.duration == scenario.duration, result.now == 0

  // Particles are numbered in one series that starts where the seed says, so no two share a key.
  var rng = random.new(seed)
  var first_number = u32.wrap(rng.next()), streams = List<Stream>()

  // allow(slow-guard): The shares are added up once in a run.
  releases = release.plan(scenario, particles)
  for planned in releases {
    streams.push(Stream {
      release: planned,
      course: Course.new(scenario.winds, planned.micrometers, grid.edge()),
      packets: fill_column(planned, scenario.height, first_number),
    })

    first_number = first_number +% u32(planned.particles)
  }

  Plume { grid, streams, mass: scenario.mass, duration: scenario.duration }
}

// Puts the particles above the vent to wait for their births. Their number per meter grows evenly
// from nothing at sea level, since a column sheds most of its ash near the top.
fn fill_column(planned: Release, height: Int, first_number: u32) -> List<Packet> {
  parallel.filled_by(planned.particles.ceil_div(lanes), index => {
    var packet = Packet { births: [u32(max_minutes); lanes] }
    for k in 0..min(lanes, planned.particles - index * lanes) {
      particle = index * lanes + k
      packet.keys[k] = mix(first_number +% u32(particle))
      packet.births[k] = u32(planned.birth(particle))
      fraction = F32((mix(~packet.keys[k]) >> 8) + 1) / F32(1 << 24)
      packet.z[k] = F32(height) * fraction.sqrt()
    }

    packet
  })
}

pub fn Plume.advance_to(edit self, time: Minute) {
  require time >= @now
  claim @now == time, @mass == old @mass, @duration == old @duration

  start = @now
  for edit stream in @streams {
    course = copy stream.course
    stream.packets.parallel_each((_, edit packet) => packet.fly(course, start, time))
  }

  @now = time
}

// What has left the column by now. This goes by the clock alone, and doesn't look at a particle.
pub spec fn Plume.released(self) -> Int { @streams.sum(stream => stream.release.released_by(@now)) }

pub fn Plume.census(self) -> Census {
  claim result.released == @released()
  claim if @now >= @duration { result.released == @mass }

  var counted = Census.new(@grid)
  for stream in @streams { stream.count(edit counted, @now) }

  counted
}

fn Stream.count(self, edit counted: Census, now: Minute) {
  claim counted.released == old counted.released + @release.released_by(now)

  var before = 0
  for particle in 0..@release.born_by(now) {
    invariant before == @release.mass_of_first(particle)
    invariant counted.released == old counted.released + before

    after = @release.mass_of_first(particle + 1)
    counted.add(@packets[particle / lanes], particle % lanes, after - before)
    before = after
  }
}
