// Why gliding and creeping end on the bits that single steps do.
part of motion

proof fn one_step(packet: Packet, k: Lane, course: Course, salts: [u32], start: Int, minute: Int) {
  spec before = packet.stepped(k, course, salts, start, minute)

  require 0 <= start <= minute < salts.size

  claim identical(
    packet.stepped(k, course, salts, start, minute + 1),
    if before.is_airborne(course.edge) and packet.births[k] <= minute {
      before.after_step(course, hash_of(packet.keys[k], salts[minute]))
    } else {
      before
    },
  )
}

proof fn never_sets_off(
  packet: Packet,
  k: Lane,
  course: Course,
  salts: [u32],
  start: Int,
  end: Int,
) {
  decreases max(end - start, 0)
  claim if end <= start
      or packet.births[k] >= end
      or not packet.whereabouts(k).is_airborne(course.edge) {
    identical(packet.stepped(k, course, salts, start, end), packet.whereabouts(k))
  }

  if start < end { never_sets_off(packet, k, course, salts, start, end - 1) }
}

proof fn all_wait(packet: Packet, course: Course, salts: [u32], start: Int, end: Int) {
  require end <= start or every birth in packet.births { birth >= end }
  claim every k in 0..lanes {
    identical(packet.whereabouts(k), packet.stepped(k, course, salts, start, end))
  }
}

proof fn stands_still(after: Packet, before: Packet, course: Course, salts: [u32], now: Int) {
  require after.is_stepped_from(before, course, salts, now, now)
  claim identical(after, before)
}

proof fn lane_goes_on(
  first: Packet,
  middle: Packet,
  k: Lane,
  course: Course,
  salts: [u32],
  start: Int,
  stop: Int,
  end: Int,
) {
  require 0 <= start <= stop <= end <= salts.size,
    middle.is_stepped_from(first, course, salts, start, stop)
  decreases end - stop
  claim identical(
    middle.stepped(k, course, salts, stop, end),
    first.stepped(k, course, salts, start, end),
  )

  if stop < end {
    lane_goes_on(first, middle, k, course, salts, start, stop, end - 1)
  }
}

// Stopping on the way makes no difference to where a packet ends.
pub proof fn goes_on(
  first: Packet,
  middle: Packet,
  last: Packet,
  course: Course,
  salts: [u32],
  start: Int,
  stop: Int,
  end: Int,
) {
  require 0 <= start <= stop <= end <= salts.size
  require middle.is_stepped_from(first, course, salts, start, stop),
    last.is_stepped_from(middle, course, salts, stop, end)
  claim last.is_stepped_from(first, course, salts, start, end)

  prove every k in 0..lanes {
    identical(last.whereabouts(k), first.stepped(k, course, salts, start, end))
  } by {
    lane_goes_on(first, middle, k, course, salts, start, stop, end)
  }
}

proof fn all_stopped(
  first: Packet,
  last: Packet,
  course: Course,
  salts: [u32],
  start: Int,
  stop: Int,
  end: Int,
) {
  require 0 <= start <= stop <= end <= salts.size,
    last.is_stepped_from(first, course, salts, start, stop),
    last.airborne_lanes(course.edge) == 0
  claim last.is_stepped_from(first, course, salts, start, end)

  prove every k in 0..lanes {
    identical(last.whereabouts(k), last.stepped(k, course, salts, stop, end))
  } by {
    never_sets_off(last, k, course, salts, stop, end)
  }

  goes_on(first, last, last, course, salts, start, stop, end)
}

// A distance from the vent leaves room for this many strides, give or take some rounding.
spec fn leaves_room(meters: F32, edge: F32, stride: F32, steps: Int) -> Bool {
  0 <= steps <= 10_000
    and meters.abs() <= 13e6
    and F64(meters.abs()) + F64(steps) * F64(stride) <= F64(edge) + 20.0
}

// `is_within` overlooks an `x` that's NaN, and so does this.
spec fn Whereabouts.has_room(self, course: Course, steps: Int) -> Bool {
  opaque
  (@x.is_nan() or leaves_room(@x, course.edge, course.stride, steps))
    and leaves_room(@y, course.edge, course.stride, steps)
}

spec fn Whereabouts.steps_to_edge(self, course: Course) -> Int {
  ((course.edge - greater(@x.abs(), @y.abs())) * (1.0 / course.stride)).to_int_clamped(
    0,
    max_minutes,
  )
}

proof fn divides_room(meters: F32, furthest: F32, edge: F32, stride: F32, steps: Int) {
  spec room = (edge - furthest) * (1.0 / stride)

  require 0.0 < edge <= 12e6, 1897.0 <= stride <= 20_000.0, meters.abs() <= furthest < edge
  require 0 <= steps <= room.to_int_clamped(0, max_minutes)

  claim leaves_room(meters, edge, stride, steps)
}

proof fn finds_room(at: Whereabouts, course: Course, steps: Int) {
  require at.is_airborne(course.edge), 0 <= steps <= at.steps_to_edge(course)
  claim at.has_room(course, steps)

  winds_are_within_stride(course, at.z)
  furthest = greater(at.x.abs(), at.y.abs())
  divides_room(at.y, furthest, course.edge, course.stride, steps)
}

proof fn uses_a_stride(meters: F32, drift: F32, change: F32, edge: F32, stride: F32, steps: Int) {
  require 0.0 < edge <= 12e6,
    1897.0 <= stride <= 20_000.0,
    steps > 0,
    leaves_room(meters, edge, stride, steps)
  require is_within_stride(drift, stride),
    change.abs() <= 30_000.0,
    F64(change).abs() <= F64(drift).abs() + 1896.1
  claim meters.abs() < edge, leaves_room(meters + change, edge, stride, steps - 1)

  prove meters.abs() < edge
}

proof fn keeps_room(at: Whereabouts, course: Course, hash: u32, steps: Int) {
  spec next = at.after_step(course, hash)

  require at.has_room(course, steps), steps > 0

  claim is_within(at.x, at.y, course.edge), next.has_room(course, steps - 1)

  winds_are_within_stride(course, at.z)
  (east, north) = (course.east(at.z), course.north(at.z))
  level_nudges_are_small(east, hash)
  level_nudges_are_small(north, hash)
  uses_a_stride(at.y, north, nudged_north(north, hash), course.edge, course.stride, steps)
  if at.x.is_nan() {
    prove next.x.is_nan()
  } else {
    uses_a_stride(at.x, east, nudged_east(east, hash), course.edge, course.stride, steps)
  }
}

// The arguments of a call of `glide_along`.
spec data Glide {
  packet: Packet,
  corridor: Corridor,
  course: Course,
  salts: List<u32>,
  start: Int,
  end: Int,
  has_two_segments: Bool,
  has_stops: Bool,
}

spec fn Glide.carries(self, k: Lane) -> Bool { @packet.whereabouts(k).is_airborne(@course.edge) }

// A glide without stops mustn't have a lane that's unborn, or that could land or reach the edge.
spec fn Glide.may_take(self, k: Lane) -> Bool {
  @corridor.is_safe(k, @course, @has_two_segments)
    and (@has_stops
      or not @carries(k)
      or @packet.births[k] <= @start
        and @corridor.is_off_ground(k)
        and @packet.whereabouts(k).has_room(@course, @end - @start))
}

spec fn Glide.has_reached(self, k: Lane, at: Whereabouts, minute: Int) -> Bool {
  opaque
  not @carries(k)
    or identical(at, @packet.stepped(k, @course, @salts, @start, minute))
      and (@has_stops or at.has_room(@course, @end - minute))
}

spec fn Glide.is_moving(self, k: Lane, at: Whereabouts) -> Bool {
  @carries(k) and (not @has_stops or at.is_airborne(@course.edge))
}

spec fn Glide.has_margin(self, k: Lane, at: Whereabouts, steps: Int) -> Bool {
  opaque
  steps == burst or not @is_moving(k, at) or @corridor.has_margin(k, at.z, steps)
}

proof fn begins(glide: Glide, k: Lane) {
  require glide.may_take(k)
  claim glide.has_reached(k, glide.packet.whereabouts(k), glide.start)
}

proof fn begins_burst(glide: Glide, k: Lane, at: Whereabouts) {
  require glide.may_take(k), not glide.is_moving(k, at) or glide.corridor.has_inside(k, at.z)
  claim glide.has_margin(k, at, 0)

  if glide.is_moving(k, at) {
    sets_off(glide.corridor, k, glide.course, glide.has_two_segments, at.z)
  }
}

// What `glide_along` does to a lane in one minute.
spec fn Glide.after_step(self, k: Lane, at: Whereabouts, minute: Int) -> Whereabouts {
  require 0 <= minute < @salts.size

  if @has_stops and not (at.is_airborne(@course.edge) and @packet.births[k] <= minute) { return at }

  hash = hash_of(@packet.keys[k], @salts[minute])
  Whereabouts {
    x: at.x + nudged_east(@corridor.east(k, at.z), hash),
    y: at.y + nudged_north(@corridor.north(k, at.z), hash),
    z: at.z + nudged_up(@corridor.up(k, at.z, @has_two_segments), hash),
  }
}

proof fn glides_a_step(
  glide: Glide,
  k: Lane,
  at: Whereabouts,
  next: Whereabouts,
  minute: Int,
  steps: Int,
) {
  require glide.may_take(k),
    0 <= glide.start <= minute < glide.end <= glide.salts.size,
    0 <= steps < burst
  require glide.has_reached(k, at, minute),
    glide.has_margin(k, at, steps),
    identical(next, glide.after_step(k, at, minute))
  claim glide.has_reached(k, next, minute + 1), glide.has_margin(k, next, steps + 1)

  if glide.is_moving(k, at) {
    hash = hash_of(glide.packet.keys[k], glide.salts[minute])
    drifts_alike(glide.corridor, k, glide.course, glide.has_two_segments, at.z, steps)
    keeps_margin(glide.corridor, k, glide.course, glide.has_two_segments, at.z, steps, hash)
    if not glide.has_stops { keeps_room(at, glide.course, hash, glide.end - minute) }
    prove identical(
      next,
      if glide.packet.births[k] <= minute { at.after_step(glide.course, hash) } else { at },
    )
  }
}

proof fn ends(glide: Glide, k: Lane, at: Whereabouts, minute: Int) {
  require glide.has_reached(k, at, minute)
  claim identical(
    glide.packet.stepped(k, glide.course, glide.salts, glide.start, minute),
    if glide.carries(k) { at } else { glide.packet.whereabouts(k) },
  )
}
