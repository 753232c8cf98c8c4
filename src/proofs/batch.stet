// Why each particle gets a lane of its own, and is counted just once.
part of batch

spec fn count_in(buckets: [u32], bucket: Int) -> Int { buckets.count(other => other == bucket) }

spec fn count_below(buckets: [u32], bucket: Int) -> Int { buckets.count(other => other < bucket) }

// Where a counting sort puts an item.
spec fn rank(buckets: [u32], i: Int) -> Int {
  require 0 <= i < buckets.size

  count_below(buckets, buckets[i]) + count_in(buckets[..i], buckets[i])
}

proof fn below_next(buckets: [u32], bucket: Int) {
  claim count_below(buckets, bucket + 1) == count_below(buckets, bucket) + count_in(buckets, bucket)
  claim count_below(buckets, 0) == 0
}

proof fn below_rises(buckets: [u32], low: Int, high: Int) {
  claim if low <= high { count_below(buckets, low) <= count_below(buckets, high) }
}

proof fn in_rises(buckets: [u32], i: Int, j: Int) {
  require 0 <= i < j <= buckets.size
  claim count_in(buckets[..i], buckets[i]) < count_in(buckets[..j], buckets[i])
}

proof fn rank_is_within(buckets: [u32], i: Int) {
  require 0 <= i < buckets.size
  claim count_below(buckets, buckets[i])
    <= rank(buckets, i)
    < count_below(buckets, buckets[i] + 1)
    <= buckets.size

  in_rises(buckets, i, buckets.size)
  below_next(buckets, buckets[i])
}

proof fn ranks_differ(buckets: [u32], i: Int, j: Int) {
  require 0 <= i < j < buckets.size
  claim rank(buckets, i) != rank(buckets, j)

  in_rises(buckets, i, j)
  rank_is_within(buckets, i)
  rank_is_within(buckets, j)
  below_rises(buckets, buckets[i] + 1, buckets[j])
  below_rises(buckets, buckets[j] + 1, buckets[i])
}

proof fn none_born(packets: [Packet], extras: [[u8; lanes]], mass: Int, time: Int) {
  require every packet in packets {
    every birth in packet.births { birth >= time }
  }

  claim mass_born(packets, extras, mass, time) == 0

  prove every i in 0..min(packets.size, extras.size) {
    lanes_born(packets[i].births, extras[i], mass, time) == 0
  }
}

proof fn fills_lane(
  packets: [Packet],
  extras: [[u8; lanes]],
  new_packets: [Packet],
  new_extras: [[u8; lanes]],
  mass: Int,
  time: Int,
  index: Int,
  lane: Int,
) {
  require extras.size == packets.size,
    new_packets.size == packets.size,
    new_extras.size == packets.size
  require 0 <= index < packets.size, 0 <= lane < lanes, packets[index].births[lane] >= time
  require every i in 0..packets.size {
    i == index or new_packets[i].births == packets[i].births and new_extras[i] == extras[i]
  }

  require every k in 0..lanes {
    k == lane
      or new_packets[index].births[k] == packets[index].births[k]
        and new_extras[index][k] == extras[index][k]
  }

  spec added = if new_packets[index].births[lane] < time {
    mass + new_extras[index][lane]
  } else {
    0
  }

  claim mass_born(new_packets, new_extras, mass, time)
    == mass_born(packets, extras, mass, time) + added

  sum_differs_at(
    range_list(0, lanes),
    lane,
    k => if packets[index].births[k] < time { mass + extras[index][k] } else { 0 },
    k => if new_packets[index].births[k] < time { mass + new_extras[index][k] } else { 0 },
  )
  prove lanes_born(new_packets[index].births, new_extras[index], mass, time)
    == lanes_born(packets[index].births, extras[index], mass, time) + added
  sum_differs_at(
    range_list(0, packets.size),
    index,
    i => lanes_born(packets[i].births, extras[i], mass, time),
    i => lanes_born(new_packets[i].births, new_extras[i], mass, time),
  )
}
