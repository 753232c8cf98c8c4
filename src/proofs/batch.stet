// Why each particle gets a lane of its own, and is counted just once.
part of batch

spec fn count_in(buckets: [u32], bucket: Int) -> Int { buckets.count(other => other == bucket) }

spec fn count_below(buckets: [u32], bucket: Int) -> Int { buckets.count(other => other < bucket) }

// Where a counting sort puts an item.
spec fn rank(buckets: [u32], i: Int) -> Int {
  require 0 <= i < buckets.size

  count_below(buckets, buckets[i]) + count_in(buckets[..i], buckets[i])
}

proof fn in_rises(buckets: [u32], i: Int, j: Int) {
  require 0 <= i < j <= buckets.size
  claim count_in(buckets[..i], buckets[i]) < count_in(buckets[..j], buckets[i])
}

proof fn rank_is_within(buckets: [u32], i: Int) {
  require 0 <= i < buckets.size
  claim count_below(buckets, buckets[i])
    <= rank(buckets, i)
    < count_below(buckets, buckets[i] + 1)
    <= buckets.size
}

proof fn ranks_differ(buckets: [u32], i: Int, j: Int) {
  require 0 <= i < j < buckets.size
  claim rank(buckets, i) != rank(buckets, j)

  in_rises(buckets, i, j)
  rank_is_within(buckets, i)
}

proof fn fills_lane(
  packets: [Packet],
  extras: [[u8; lanes]],
  new_packets: [Packet],
  new_extras: [[u8; lanes]],
  mass: Int,
  time: Int,
  index: Int,
  lane: Int,
) {
  require extras.size == packets.size,
    new_packets.size == packets.size,
    new_extras.size == packets.size
  require 0 <= index < packets.size, 0 <= lane < lanes, packets[index].births[lane] >= time
  require every i in 0..packets.size {
    i == index or new_packets[i].births == packets[i].births and new_extras[i] == extras[i]
  }

  require every k in 0..lanes {
    k == lane
      or new_packets[index].births[k] == packets[index].births[k]
        and new_extras[index][k] == extras[index][k]
  }

  spec added = if new_packets[index].births[lane] < time {
    mass + new_extras[index][lane]
  } else {
    0
  }

  claim mass_born(new_packets, new_extras, mass, time)
    == mass_born(packets, extras, mass, time) + added

  sum_differs_at(
    range_list(0, lanes),
    lane,
    k => if packets[index].births[k] < time { mass + extras[index][k] } else { 0 },
    k => if new_packets[index].births[k] < time { mass + new_extras[index][k] } else { 0 },
  )
  sum_differs_at(
    range_list(0, packets.size),
    index,
    i => lanes_born(packets[i].births, extras[i], mass, time),
    i => lanes_born(new_packets[i].births, new_extras[i], mass, time),
  )
}

spec fn chosen_before(marks: Words, chosen: LaneSet, end: Int) -> [u32] {
  if not 0 < end <= lanes { return [] }
  chosen_before(marks, chosen, end - 1)
    + if has_bit(chosen, end - 1) { [marks[end - 1]] } else { [] }
}

proof fn all_chosen(marks: Words, end: Int) {
  require 0 <= end <= lanes
  claim chosen_before(marks, all_lanes, end) == marks[..end]

  if end > 0 { all_chosen(marks, end - 1) }
}

proof fn none_chosen(marks: Words, chosen: LaneSet, from: Int, to: Int) {
  require 0 <= from <= to <= lanes, every k in from..to { not has_bit(chosen, k) }
  decreases to - from
  claim chosen_before(marks, chosen, to) == chosen_before(marks, chosen, from)

  if from < to { none_chosen(marks, chosen, from, to - 1) }
}

// `chosen` has a bit for each lane of the i-th packet that's been born, and has met this fate.
spec fn Batch.picks(self, i: Int, grid: Grid, fate: Fate, chosen: LaneSet) -> Bool {
  0 <= i < @packets.size and every k in 0..64 {
    has_bit(chosen, k)
      == (k < lanes and @packets[i].births[k] < @now and @particle(i, k).fate(grid) == fate)
  }
}

spec fn Batch.is_mark(self, i: Int, k: Int, grid: Grid, mark: u32) -> Bool {
  0 <= i < @packets.size
    and 0 <= k < lanes
    and mark / 2 == @particle(i, k).cell(grid)
    and mark % 2 == @extras[i][k]
}

spec fn Batch.lanes_before(self, i: Int, end: Int) -> [Particle] {
  require 0 <= i < @packets.size, 0 <= end <= lanes

  range_list(0, end).map(k => @particle(i, k))
}

proof fn one_more_packet(batch: Batch, i: Int) {
  require 0 <= i < batch.packets.size
  claim identical(
    batch.particles_before(i + 1),
    batch.particles_before(i) + batch.lanes_before(i, lanes),
  )
}

spec fn ones_below(word: u64, end: Int) -> Int {
  opaque

  require 0 <= end <= lanes

  (word & ((u64(1) << end) - 1)).count_ones()
}

proof fn one_more_bit(word: u64, k: Int) {
  require 0 <= k < lanes
  claim ones_below(word, k + 1) == ones_below(word, k) + Int(has_bit(word, k))
}

proof fn all_ones(word: u64) {
  require every k in lanes..64 { not has_bit(word, k) }
  claim ones_below(word, lanes) == word.count_ones()
}

proof fn weighs_lanes_before(
  batch: Batch,
  i: Int,
  grid: Grid,
  fate: Fate,
  chosen: LaneSet,
  heavy: LaneSet,
  end: Int,
) {
  spec mass = batch.release.mass / batch.release.particles

  require batch.picks(i, grid, fate, chosen), 0 <= end <= lanes
  require every k in 0..lanes { has_bit(heavy, k) == (batch.extras[i][k] == 1) }

  claim mass_that_is(batch.lanes_before(i, end), grid, fate)
    == mass * ones_below(chosen, end) + ones_below(chosen & heavy, end)

  if end == 0 {} else {
    weighs_lanes_before(batch, i, grid, fate, chosen, heavy, end - 1)
    one_more_bit(chosen, end - 1)
    one_more_bit(chosen & heavy, end - 1)
  }
}

proof fn weighs_lanes(
  batch: Batch,
  i: Int,
  grid: Grid,
  fate: Fate,
  chosen: LaneSet,
  heavy: LaneSet,
) {
  spec mass = batch.release.mass / batch.release.particles

  require batch.picks(i, grid, fate, chosen)
  require every k in 0..lanes { has_bit(heavy, k) == (batch.extras[i][k] == 1) }

  claim mass_that_is(batch.particles_before(i + 1), grid, fate)
    == mass_that_is(batch.particles_before(i), grid, fate)
      + mass * chosen.count_ones()
      + (chosen & heavy).count_ones()

  weighs_lanes_before(batch, i, grid, fate, chosen, heavy, lanes)
  all_ones(chosen)
}

proof fn marks_lanes_before(
  batch: Batch,
  i: Int,
  grid: Grid,
  fate: Fate,
  chosen: LaneSet,
  marks: Words,
  cell: Int,
  end: Int,
) {
  spec mass = batch.release.mass / batch.release.particles

  require batch.picks(i, grid, fate, chosen), 0 <= end <= lanes
  require every k in 0..lanes {
    not has_bit(chosen, k) or batch.is_mark(i, k, grid, marks[k])
  }

  claim mass_in(batch.lanes_before(i, end), grid, fate, cell)
    == mass_among(chosen_before(marks, chosen, end), mass, cell)

  if end > 0 {
    marks_lanes_before(batch, i, grid, fate, chosen, marks, cell, end - 1)
    cases has_bit(chosen, end - 1)
  }
}

proof fn marks_lanes(
  batch: Batch,
  i: Int,
  grid: Grid,
  fate: Fate,
  chosen: LaneSet,
  marks: Words,
  cell: Int,
) {
  spec mass = batch.release.mass / batch.release.particles

  require batch.picks(i, grid, fate, chosen)
  require every k in 0..lanes {
    not has_bit(chosen, k) or batch.is_mark(i, k, grid, marks[k])
  }

  claim mass_in(batch.particles_before(i + 1), grid, fate, cell)
    == mass_in(batch.particles_before(i), grid, fate, cell)
      + mass_among(chosen_before(marks, chosen, lanes), mass, cell)

  marks_lanes_before(batch, i, grid, fate, chosen, marks, cell, lanes)
}

proof fn marks_none(batch: Batch, i: Int, grid: Grid, fate: Fate, cell: Int) {
  require batch.picks(i, grid, fate, 0)
  claim mass_in(batch.particles_before(i + 1), grid, fate, cell)
    == mass_in(batch.particles_before(i), grid, fate, cell)

  marks_lanes(batch, i, grid, fate, 0, [0; lanes], cell)
}

proof fn weighs_born_before(batch: Batch, end: Int) {
  spec mass = batch.release.mass / batch.release.particles

  require 0 <= end <= batch.packets.size

  claim total_mass(batch.particles_before(end)) == range_list(0, end)
    .sum(i => lanes_born(batch.packets[i].births, batch.extras[i], mass, batch.now))

  if end == 0 {
    unfold batch.particles_before(0)
  } else {
    weighs_born_before(batch, end - 1)
    one_more_packet(batch, end - 1)
    prove total_mass(batch.lanes_before(end - 1, lanes))
      == lanes_born(batch.packets[end - 1].births, batch.extras[end - 1], mass, batch.now)
  }
}

proof fn weighs_what_is_born(batch: Batch) {
  claim total_mass(batch.particles())
    == batch.release.released_below(batch.end, batch.now)
      - batch.release.released_below(batch.first, batch.now)

  weighs_born_before(batch, batch.packets.size)
}

// Until its first particle is born, there's nothing to count.
proof fn weightless(batch: Batch, grid: Grid) {
  spec release = batch.release

  require release.birth_of(batch.first) >= batch.now

  claim every fate: Fate { mass_that_is(batch.particles(), grid, fate) == 0 }
  claim every fate: Fate {
    every cell: Size { mass_in(batch.particles(), grid, fate, cell) == 0 }
  }

  weighs_what_is_born(batch)
  unfold release.released_below(batch.end, batch.now)
  unfold release.released_below(batch.first, batch.now)
  prove (min(batch.now, release.duration) * release.particles).ceil_div(release.duration)
    <= batch.first
  prove total_mass(batch.particles()) == 0
  prove every particle in batch.particles() { particle.mass == 0 }
}
