// A few thousand particles of one grain size, which one core carries while they're in its cache.
import masks
import ./census { Fates, Sighting }
import ./course { Course }
import ./grid { Grid }
import ./motion { Packet, is_on_map }
import ./noise { mix }
import ./release { Release }
import ./rows { LaneSet, Words, all_lanes, lanes, lanes_where, words_of }
import ./tally { Deposits }
import ./units { Kilograms, Minute, max_minutes }

// A particle's height is drawn with as many bits as an F32 holds.
const draw_bits = 24

// Sorting particles that are born further apart than this would leave a packet's lanes waiting.
const cohort_minutes = 16
const max_cohort_bits = 12

pub const usual_size = (1 << max_cohort_bits) / lanes * lanes

type CohortBits = Int where 0 <= it <= max_cohort_bits

// All the particles of one grain size. Their keys are made from `first_number` and those after it.
pub data Stream { release: Release, course: Course, height: Int, first_number: u32 }

pub type Batch {
  first: Int,  // The number of the particle that's born first.
  packets: List<Packet>,
  extras: List<[u8; lanes]>,  // It's 1 for each particle that has an extra kilogram.
}

// Puts the particles in `first..end` above the vent to wait for their births. Their number per
// meter grows evenly from nothing at sea level, since a column sheds most of its ash near the top.
pub simd fn Batch.new(stream: Stream, first: Int, end: Int) -> Batch {
  (size, number, height) = (end - first, stream.first_number +% u32(first), F32(stream.height))
  keys = List.filled_by(size, i => mix(number +% u32.wrap(i)))
  draws = keys.map(key => mix(~key) >> (32 - draw_bits))
  altitudes = draws.map(draw => height * (F32(draw +% 1) / F32(1 << draw_bits)).sqrt())
  places = places_by_height(draws, cohort_bits(stream.release))

  var packets = List.filled(size.ceil_div(lanes), Packet { births: [u32(max_minutes); lanes] })
  var extras = List.filled(packets.size, [u8(0); lanes])
  stream.release.each_particle(first, end, (i, birth, is_heavy) => {
    (index, lane) = (Int(places[i] / lanes), Int(places[i] % lanes))
    edit packet = packets[index]
    (packet.z[lane], packet.keys[lane], packet.births[lane]) =
      (altitudes[i], noise.fold(keys[i]), u32(birth))
    extras[index][lane] = u8(Int(is_heavy))
  })

  Batch { first, packets, extras }
}

// A cohort is a run of particles that are born close together. Its size is 2 to this power.
fn cohort_bits(release: Release) -> CohortBits {
  var bits: CohortBits = 0
  while bits < max_cohort_bits and 2 << bits <= release.born_by(cohort_minutes) { bits += 1 }
  bits
}

// Says where each particle goes, so that each cohort is roughly in order of height. A packet's
// lanes then meet the same winds, land or leave at about the same time, and are counted in nearby
// cells. It's a counting sort, with about four particles to a bucket.
inline fn places_by_height(draws: [u32], bits: CohortBits) -> List<u32> {
  var places = List.filled_by(draws.size, i => {
    (((u32.wrap(i) >> bits) <<% bits) | (draws[i] >> (draw_bits - bits))) >> 2
  })

  var starts = List.filled(draws.size.round_up(1 << bits) / 4 + 1, u32(0)), total: u32 = 0
  for bucket in places { starts[Int(bucket)] += 1 }
  for edit start in starts { (start, total) = (total, total + start) }
  for edit place in places {
    edit next = starts[Int(place)]
    place = next
    next += 1
  }

  places
}

pub fn Batch.fly(edit self, course: Course, salts: [u32], start: Minute, end: Minute) {
  for edit packet in @packets { packet.fly(course, salts, start, end) }
}

// Says where the particles are, now that they've been flown to `now`.
pub simd fn Batch.sight(
  self,
  release: Release,
  grid: Grid,
  now: Minute,
  with_ground: Bool,
) -> Sighting {
  mass = release.mass / release.particles
  var air = Deposits { mass }, ground = Deposits { mass }
  var airborne = 0, fallen = 0, off_map = 0
  (edge, minute) = (grid.edge(), u32(now))
  if release.birth(@first) >= now { return Sighting { fates: Fates {}, air, ground } }

  air.marks.reserve(@packets.size * lanes)
  for i, packet in @packets {
    extras = words_of(k => u32(@extras[i][k]))
    heavy = lanes_where(k => extras[k] != 0)
    born = lanes_where(k => packet.births[k] < minute)
    on_map = born & lanes_where(k => is_on_map(packet.x[k], packet.y[k], edge))
    aloft = on_map & lanes_where(k => packet.z[k] > 0.0)
    airborne += weigh(aloft, heavy, mass)
    fallen += weigh(on_map & ~aloft, heavy, mass)
    off_map += weigh(born & ~on_map, heavy, mass)
    if aloft == 0 and not with_ground { continue }

    var marks = [u32(0); lanes]
    for k in 0..lanes {
      marks[k] = 2 * grid.cell_at(packet.x[k], packet.y[k], packet.z[k]) + extras[k]
    }

    push_chosen(edit air.marks, marks, aloft)
    if with_ground { push_chosen(edit ground.marks, marks, on_map & ~aloft) }
  }

  Sighting { fates: Fates { airborne, fallen, off_map }, air, ground }
}

// The mass of the lanes whose bits are set in `chosen`.
inline fn weigh(chosen: LaneSet, heavy: LaneSet, mass: Kilograms) -> Int {
  mass * chosen.count_ones() + (chosen & heavy).count_ones()
}

inline fn push_chosen(edit list: List<u32>, marks: Words, chosen: LaneSet) {
  if chosen == all_lanes {
    list.extend(marks)
    return
  }

  var left = chosen
  while left != 0 {
    list.push(marks[masks.first_set_bit(left)])
    left = masks.clear_first_set_bit(left)
  }
}
