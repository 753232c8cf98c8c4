// A few thousand particles of one grain size, which one core carries while they're in its cache.
part proofs/batch

import masks
import ./course { Course }
import ./fates { Fate, Fates, Particle, mass_in, mass_that_is, total_mass }
import ./grid { Grid }
import ./motion { Packet }
import ./noise { mix }
import ./release { Release, one_more_particle }
import ./rows { LaneSet, Words, all_lanes, lanes, lanes_where, words_of }
import ./tally { Deposits, mass_among }
import ./units { Kilograms, Minute, max_minutes }

// A particle's height is drawn with as many bits as an F32 holds.
const draw_bits = 24

// Sorting particles that are born further apart than this would leave a packet's lanes waiting.
const cohort_minutes = 16
const max_cohort_bits = 12

pub const usual_size = (1 << max_cohort_bits) / lanes * lanes

type CohortBits = Int where 0 <= it <= max_cohort_bits

// All the particles of one grain size. Their keys are made from `first_number` and those after it.
pub data Stream { release: Release, course: Course, height: Int, first_number: u32 }

// A release's particles in `first..end`, where they are at `now`.
pub type Batch {
  pub readonly release: Release,
  pub readonly first: Int,
  pub readonly end: Int,
  pub readonly now: Minute = 0,
  packets: List<Packet>,
  extras: List<[u8; lanes]>,  // It's 1 for each particle that has an extra kilogram.
}
  claim 0 <= @first < @end <= @release.particles
  claim @extras.size == @packets.size,
    every row in @extras {
      every extra in row { extra <= 1 }
    }
  // At any time, the lanes that have been born weigh what's been released of those particles.
  claim every time: Minute {
    mass_born(@packets, @extras, @release.mass / @release.particles, time)
      == @release.released_below(@end, time) - @release.released_below(@first, time)
  }

spec fn mass_born(packets: [Packet], extras: [[u8; lanes]], mass: Int, time: Int) -> Int {
  range_list(0, min(packets.size, extras.size))
    .sum(i => lanes_born(packets[i].births, extras[i], mass, time))
}

spec fn lanes_born(births: Words, extras: [u8; lanes], mass: Int, time: Int) -> Int {
  range_list(0, lanes).sum(k => if births[k] < time { mass + extras[k] } else { 0 })
}

// Puts the particles in `first..end` above the vent to wait for their births. Their number per
// meter grows evenly from nothing at sea level, since a column sheds most of its ash near the top.
pub simd fn Batch.new(stream: Stream, first: Int, end: Int) -> Batch {
  claim identical(result.release, stream.release),
    result.first == first,
    result.end == end,
    result.now == 0

  (size, number, height) = (end - first, stream.first_number +% u32(first), F32(stream.height))
  keys = List.filled_by(size, i => mix(number +% u32.wrap(i)))
  draws = keys.map(key => mix(~key) >> (32 - draw_bits))
  altitudes = draws.map(draw => height * (F32(draw +% 1) / F32(1 << draw_bits)).sqrt())
  places = places_by_height(draws, cohort_bits(stream.release))

  var packets = List.filled(size.ceil_div(lanes), Packet { births: [u32(max_minutes); lanes] })
  var extras = List.filled(packets.size, [u8(0); lanes])
  spec release = stream.release
  spec mass = release.mass / release.particles

  stream.release.each_particle(first, end, (i, birth, is_heavy) => {
    // The lanes hold just the particles so far, and those of the rest are still empty.
    invariant every time: Minute {
      mass_born(packets, extras, mass, time)
        == release.released_below(first + i, time) - release.released_below(first, time)
    }

    invariant every later in i..size {
      packets[places[later] / lanes].births[places[later] % lanes] == max_minutes
    }

    spec (packets_before, extras_before) = (packets, extras)
    (index, lane) = (Int(places[i] / lanes), Int(places[i] % lanes))
    edit packet = packets[index]
    (packet.z[lane], packet.keys[lane], packet.births[lane]) =
      (altitudes[i], noise.fold(keys[i]), u32(birth))
    extras[index][lane] = u8(Int(is_heavy))
    prove every time: Minute {
      mass_born(packets, extras, mass, time)
        == release.released_below(first + i + 1, time) - release.released_below(first, time)
    } by {
      one_more_particle(release, first + i, time)
      fills_lane(packets_before, extras_before, packets, extras, mass, time, index, lane)
    }
  })

  Batch { release: stream.release, first, end, packets, extras }
}

// A cohort is a run of particles that are born close together. Its size is 2 to this power.
fn cohort_bits(release: Release) -> CohortBits {
  var bits: CohortBits = 0
  while bits < max_cohort_bits and 2 << bits <= release.born_by(cohort_minutes) { bits += 1 }
  bits
}

// Says where each particle goes, so that each cohort is roughly in order of height. A packet's
// lanes then meet the same winds, land or leave at about the same time, and are counted in nearby
// cells. It's a counting sort, with about four particles to a bucket.
inline fn places_by_height(draws: [u32], bits: CohortBits) -> List<u32> {
  claim result.size == draws.size, every place in result { place < draws.size }
  claim every j in 0..result.size {
    every i in 0..j { result[i] != result[j] }
  }

  var places = List.filled_by(draws.size, i => {
    (((u32.wrap(i) >> bits) <<% bits) | (draws[i] >> (draw_bits - bits))) >> 2
  })

  spec buckets = places
  var starts = List.filled(draws.size.round_up(1 << bits) / 4 + 1, u32(0)), total: u32 = 0
  for i, bucket in places {
    invariant every b in 0..starts.size { starts[b] == count_in(buckets[..i], b) }

    starts[Int(bucket)] += 1
  }

  for at, edit start in starts {
    invariant total == count_below(buckets, at)
    invariant every b in 0..starts.size {
      starts[b] == if b < at { count_below(buckets, b) } else { count_in(buckets, b) }
    }

    (start, total) = (total, total + start)
  }

  for at, edit place in places {
    invariant every b in 0..starts.size {
      starts[b] == count_below(buckets, b) + count_in(buckets[..at], b)
    }

    invariant every i in 0..places.size {
      places[i] == if i < at { rank(buckets, i) } else { buckets[i] }
    }

    edit next = starts[Int(place)]
    place = next
    next += 1
  }

  prove every i in 0..places.size { places[i] < places.size } by { rank_is_within(buckets, i) }
  prove every j in 0..places.size {
    every i in 0..j { places[i] != places[j] }
  } by {
    ranks_differ(buckets, i, j)
  }

  places
}

pub fn Batch.fly(edit self, course: Course, salts: [u32], end: Minute) {
  require @now <= end  // Turning the clock back would have those steps taken again.
  claim @now == end, @follows_from(old self, course.edge)
  claim every i, packet in @packets {
    packet.is_stepped_from((old self).packets[i], course, salts, old @now, end)
  }

  for edit packet in @packets { packet.fly(course, salts, @now, end) }

  @now = end
}

// It has the same particles as before, and those that had stopped haven't moved.
pub spec fn Batch.follows_from(self, before: Batch, edge: F32) -> Bool {
  identical(
    (@release, @first, @end, @extras),
    (before.release, before.first, before.end, before.extras),
  ) and every i in 0..@packets.size { @packets[i].follows_from(before.packets[i], edge) }
}

// One batch's part of a census.
pub type Sighting {
  pub readonly time: Minute,
  pub readonly grid: Grid,
  pub readonly with_ground: Bool,
  pub readonly fates: Fates,
  pub readonly air: Deposits,
  pub readonly ground: Deposits,
  pub readonly particles: ProofOnly<List<Particle>>,
}
  claim @fates.are_those_of(@particles, @grid)
  claim every cell: Size {
    @air.mass_in(cell) == mass_in(@particles, @grid, :airborne, cell)
  }
  claim if @with_ground {
    every cell: Size {
      @ground.mass_in(cell) == mass_in(@particles, @grid, :fallen, cell)
    }
  }

// Says where the particles are.
pub simd fn Batch.sight(self, grid: Grid, with_ground: Bool) -> Sighting {
  claim result.time == @now, identical(result.particles, @particles())
  claim total_mass(result.particles)
    == @release.released_below(@end, @now) - @release.released_below(@first, @now)

  mass = @release.mass / @release.particles
  var air = Deposits { mass }, ground = Deposits { mass }
  var airborne = 0, fallen = 0, off_map = 0
  (extent, minute) = (grid.extent(), u32(@now))
  proof weighs_what_is_born(self)
  if @release.birth(@first) >= @now {
    proof weightless(self, grid)
    return Sighting {
      time: @now,
      grid,
      with_ground,
      fates: Fates {},
      air,
      ground,
      particles: proof_only(@particles()),
    }
  }

  air.marks.reserve(@packets.size * lanes)
  for i, packet in @packets {
    spec seen = @particles_before(i)

    invariant airborne == mass_that_is(seen, grid, :airborne)
    invariant fallen == mass_that_is(seen, grid, :fallen)
    invariant off_map == mass_that_is(seen, grid, :off_map)
    invariant every cell: Size { air.mass_in(cell) == mass_in(seen, grid, :airborne, cell) }
    invariant if with_ground {
      every cell: Size { ground.mass_in(cell) == mass_in(seen, grid, :fallen, cell) }
    }

    extras = words_of(k => u32(@extras[i][k]))
    heavy = lanes_where(k => extras[k] != 0)
    born = lanes_where(k => packet.births[k] < minute)
    on_map = born & lanes_where(k => extent.has(packet.x[k], packet.y[k]))
    aloft = on_map & lanes_where(k => packet.z[k] > 0.0)
    prove @picks(i, grid, :airborne, aloft)
    prove @picks(i, grid, :fallen, on_map & ~aloft)
    prove @picks(i, grid, :off_map, born & ~on_map)
    proof weighs_lanes(self, i, grid, :airborne, aloft, heavy)
    proof weighs_lanes(self, i, grid, :fallen, on_map & ~aloft, heavy)
    proof weighs_lanes(self, i, grid, :off_map, born & ~on_map, heavy)
    airborne += weigh(aloft, heavy, mass)
    fallen += weigh(on_map & ~aloft, heavy, mass)
    off_map += weigh(born & ~on_map, heavy, mass)
    if aloft == 0 and not with_ground {
      prove every cell: Size {
        mass_in(@particles_before(i + 1), grid, :airborne, cell)
          == mass_in(seen, grid, :airborne, cell)
      } by {
        marks_none(self, i, grid, :airborne, cell)
      }

      continue
    }

    var marks = [u32(0); lanes]
    for k in 0..lanes {
      invariant every j in 0..k { @is_mark(i, j, grid, marks[j]) }

      marks[k] = 2 * grid.cell_at(packet.x[k], packet.y[k], packet.z[k]) + extras[k]
    }

    push_chosen(edit air.marks, marks, aloft)
    prove every cell: Size {
      air.mass_in(cell) == mass_in(@particles_before(i + 1), grid, :airborne, cell)
    } by {
      marks_lanes(self, i, grid, :airborne, aloft, marks, cell)
    }

    if with_ground {
      push_chosen(edit ground.marks, marks, on_map & ~aloft)
      prove every cell: Size {
        ground.mass_in(cell) == mass_in(@particles_before(i + 1), grid, :fallen, cell)
      } by {
        marks_lanes(self, i, grid, :fallen, on_map & ~aloft, marks, cell)
      }
    }
  }

  Sighting {
    time: @now,
    grid,
    with_ground,
    fates: Fates { airborne, fallen, off_map },
    air,
    ground,
    particles: proof_only(@particles()),
  }
}

// There's one for each lane. It weighs nothing if it's empty, or hasn't been born yet.
pub spec fn Batch.particles(self) -> [Particle] { @particles_before(@packets.size) }

spec fn Batch.particles_before(self, end: Int) -> [Particle] {
  opaque
  if not 0 < end <= @packets.size { return [] }
  @particles_before(end - 1) + range_list(0, lanes).map(k => @particle(end - 1, k))
}

spec fn Batch.particle(self, i: Int, k: Int) -> Particle {
  require 0 <= i < @packets.size, 0 <= k < lanes

  Packet { x, y, z, births, .. } = @packets[i]
  mass = if births[k] < @now { @release.mass / @release.particles + @extras[i][k] } else { 0 }
  Particle { x: x[k], y: y[k], z: z[k], mass }
}

// The mass of the lanes whose bits are set in `chosen`.
inline fn weigh(chosen: LaneSet, heavy: LaneSet, mass: Kilograms) -> Int {
  mass * chosen.count_ones() + (chosen & heavy).count_ones()
}

inline fn push_chosen(edit list: List<u32>, marks: Words, chosen: LaneSet) {
  proved require every k in lanes..64 { not has_bit(chosen, k) }
  claim list == old list + chosen_before(marks, chosen, lanes)

  if chosen == all_lanes {
    proof all_chosen(marks, lanes)
    list.extend(marks)
    return
  }

  var left = chosen
  spec var from = 0
  while left != 0 {
    invariant 0 <= from <= lanes and list == old list + chosen_before(marks, chosen, from)
    invariant every k in 0..64 { has_bit(left, k) == (k >= from and has_bit(chosen, k)) }

    spec lane = masks.first_set_bit(left)
    proof none_chosen(marks, chosen, from, lane)
    list.push(marks[masks.first_set_bit(left)])
    left = masks.clear_first_set_bit(left)
    spec from = lane + 1
  }

  proof none_chosen(marks, chosen, from, lanes)
}
