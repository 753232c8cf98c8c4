// Why a corridor gives the drifts that a plain step would look up, for a whole burst.
part of corridor

// Whether a lane could get here in the steps before a burst's last.
spec fn Corridor.reaches(self, k: Lane, z: F32) -> Bool {
  z > 0.0
    and F64(z) <= F64(@high[k]) + 208.95
    and (@low[k] == -F32.infinity() or F64(z) >= F64(@low[k]) - F64(@sink[k]) + 0.03)
}

pub spec fn Corridor.is_right_at(
  self,
  k: Lane,
  course: Course,
  has_two_segments: Bool,
  z: F32,
) -> Bool {
  identical(@east(k, z), course.east(z))
    and identical(@north(k, z), course.north(z))
    and identical(@up(k, z, has_two_segments), course.up(z))
    and course.up(z) <= 0.0
    and is_sink_for(@sink[k], course.up(z))
}

spec fn Corridor.is_shut(self, k: Lane) -> Bool { not @low[k] < @high[k] and not @low[k].is_nan() }

// Either no altitude is inside it, or it's right about all that a lane could reach from inside.
pub spec fn Corridor.is_safe(self, k: Lane, course: Course, has_two_segments: Bool) -> Bool {
  opaque
  0.0 <= @sink[k] <= 1e7
    and -300.0 <= @high[k] <= 43_772.0
    and 0.0 < @falls.border[k] <= 44_000.0
    and (@is_shut(k)
      or @sink[k] >= 208.0
        and (@low[k] == -F32.infinity() or @low[k] >= @sink[k])
        and every z: F32 {
          if @reaches(k, z) { @is_right_at(k, course, has_two_segments, z) }
        })
}

pub spec fn Corridor.is_off_ground(self, k: Lane) -> Bool { @low[k] >= @sink[k] }

spec fn Pairs.has(self, k: Lane, values: Table, below: u32, above: u32) -> Bool {
  identical(@below[k], look_up(values, below)) and identical(@above[k], look_up(values, above))
}

spec fn Corridor.lies_in(self, k: Lane, course: Course, layer: u32, segment: u32) -> Bool {
  Course { layers, segments, .. } = course
  floor = greater(look_up(layers.floors, layer), look_up(segments.floors, segment))
  top = lesser(look_up(layers.tops, layer +% 1), look_up(segments.tops, segment +% 1))
  layer < 16
    and segment < 15
    and identical(@winds.border[k], look_up(layers.tops, layer))
    and @winds.east.has(k, course.drifts.east, layer, layer +% 1)
    and @winds.north.has(k, course.drifts.north, layer, layer +% 1)
    and identical(@falls.border[k], look_up(segments.tops, segment))
    and @falls.base.has(k, course.falls.base, segment, segment +% 1)
    and @falls.slope.has(k, course.falls.slope, segment, segment +% 1)
    and identical(@sink[k], lesser(look_up(layers.sinks, layer), look_up(segments.sinks, segment)))
    and identical(@low[k], choose(floor > 0.0, floor + @sink[k], -F32.infinity()))
    and identical(@high[k], lesser(top, 43_981.0) - 209.0)
}

proof fn sum_is_no_less(floor: F32, sink: F32) {
  require floor >= 0.0, 0.0 <= sink <= 1e7
  claim floor + sink >= floor, floor + sink >= sink
}

proof fn above_floor(floor: F32, sink: F32, low: F32, z: F32) {
  require floor >= 0.0, 0.0 <= sink <= 1e7, floor + sink <= low <= 44_000.0, 0.0 < z <= 50_000.0
  require F64(z) >= F64(low) - F64(sink) + 0.03
  claim z >= floor
}

proof fn below_top(top: F32, high: F32, z: F32) {
  require 0.0 < top <= 44_000.0,
    -300.0 <= high <= top - 209.0,
    z > 0.0,
    F64(z) <= F64(high) + 208.95
  claim z < top
}

proof fn leaves_room(top: F32) {
  require 0.0 < top <= 44_000.0
  claim -300.0 <= top - 209.0 <= top, if top <= 43_981.0 { top - 209.0 <= 43_772.0 }
}

proof fn starts_safe(corridor: Corridor, k: Lane, course: Course, layer: u32, segment: u32) {
  require corridor.lies_in(k, course, layer, segment)
  claim corridor.is_safe(k, course, has_two_segments: true)

  unfold corridor.is_safe(k, course, true)
  Course { layers, segments, .. } = course
  prove layers.is_stacked() and segments.is_stacked()
  floor = greater(layers.floors[layer], segments.floors[segment])
  top = lesser(lesser(look_up(layers.tops, layer +% 1), segments.tops[segment + 1]), 43_981.0)
  course_has_borders(course, layer, segment)
  prove floor >= 0.0 and 0.0 < top <= 43_981.0 and 0.0 <= corridor.sink[k] <= 1e7
  sum_is_no_less(floor, corridor.sink[k])
  leaves_room(top)
  if layer == 15 {
    floors_rise(layers, 0, 15)
    prove corridor.is_shut(k)
  } else if not corridor.is_shut(k) {
    prove every z: F32 {
      if corridor.reaches(k, z) { corridor.is_right_at(k, course, true, z) }
    } by {
      below_top(top, corridor.high[k], z)
      if floor > 0.0 { above_floor(floor, corridor.sink[k], corridor.low[k], z) }
      is_right_within(corridor, k, course, layer, segment, z)
    }
  }
}

proof fn course_has_borders(course: Course, layer: Int, segment: Int) {
  require 0 <= layer < 16, 0 <= segment < 15
  claim course.layers.floors[layer] >= 0.0, course.segments.floors[segment] >= 0.0
  claim 0.0 < course.segments.tops[segment] <= 44_000.0
}

proof fn is_right_within(
  corridor: Corridor,
  k: Lane,
  course: Course,
  layer: u32,
  segment: u32,
  z: F32,
) {
  require corridor.lies_in(k, course, layer, segment), layer < 15, 0.0 < z <= 44_000.0
  require course.layers.floors[layer] <= z < course.layers.tops[layer + 1]
  require course.segments.floors[segment] <= z < course.segments.tops[segment + 1]
  claim corridor.is_right_at(k, course, true, z)

  Course { layers, segments, .. } = course
  prove layers.is_stacked() and segments.is_stacked()
  finds_layer(course, if z >= layers.tops[layer] { layer + 1 } else { layer }, z)
  found = if z >= segments.tops[segment] { segment + 1 } else { segment }
  finds_segment(course, found, z)
  fall_is_allowed_for(course, layers, layer, found, z)
  fall_is_allowed_for(course, segments, segment, found, z)
}

proof fn reaches_less(wide: Corridor, narrow: Corridor, k: Lane, z: F32) {
  require identical(narrow.sink[k], wide.sink[k]), 0.0 <= wide.sink[k] <= 1e7
  require wide.low[k] <= narrow.low[k] < narrow.high[k] <= wide.high[k] <= 43_772.0,
    narrow.high[k] >= -300.0
  require wide.low[k] == -F32.infinity() or wide.low[k] >= 0.0,
    narrow.low[k] >= 0.0,
    narrow.reaches(k, z)
  claim wide.reaches(k, z)
}

proof fn stays_in_segment(
  before: Corridor,
  after: Corridor,
  k: Lane,
  course: Course,
  is_above: Bool,
) {
  spec border = before.falls.border[k]

  require before.is_safe(k, course, true), before.is_off_ground(k)
  require identical(after.winds, before.winds),
    identical(after.sink, before.sink),
    identical(after.falls.border, before.falls.border)
  require identical(
    after.low[k],
    choose(is_above, greater(before.low[k], border + before.sink[k]), before.low[k]),
  )
  require identical(
    after.high[k],
    choose(is_above, before.high[k], lesser(before.high[k], border - 209.0)),
  )
  require identical(
    after.falls.base.below[k],
    choose(is_above, before.falls.base.above[k], before.falls.base.below[k]),
  )
  require identical(
    after.falls.slope.below[k],
    choose(is_above, before.falls.slope.above[k], before.falls.slope.below[k]),
  )

  claim after.is_safe(k, course, false), after.is_off_ground(k)

  sum_is_no_less(border, before.sink[k])
  leaves_room(border)
  if not after.is_shut(k) {
    prove every z: F32 {
      if after.reaches(k, z) { after.is_right_at(k, course, false, z) }
    } by {
      reaches_less(before, after, k, z)
      if is_above {
        above_floor(border, after.sink[k], after.low[k], z)
      } else {
        below_top(border, after.high[k], z)
      }
    }
  }
}

// How far a lane can have got, `steps` into a burst that it began inside the corridor.
pub spec fn Corridor.has_margin(self, k: Lane, z: F32, steps: Int) -> Bool {
  opaque
  0 <= steps < 12
    and @low[k] < @high[k]
    and has_sunk_at_most(@low[k], @sink[k], z, steps)
    and has_risen_at_most(@high[k], z, steps)
}

spec fn has_sunk_at_most(low: F32, sink: F32, z: F32, steps: Int) -> Bool {
  require 0 <= steps < 12

  low == -F32.infinity()
    or z.abs() <= 50_000.0 and F64(z) >= F64(low) - F64(steps) * (F64(sink) / 11.0 - 0.004) - 0.001
}

spec fn has_risen_at_most(high: F32, z: F32, steps: Int) -> Bool {
  require 0 <= steps < 12

  z <= 50_000.0 and F64(z) <= F64(high) + F64(steps) * 18.99 + 0.001
}

pub proof fn sets_off(corridor: Corridor, k: Lane, course: Course, has_two_segments: Bool, z: F32) {
  require corridor.is_safe(k, course, has_two_segments), corridor.has_inside(k, z)
  claim corridor.has_margin(k, z, 0)
}

proof fn sinks_within(low: F32, sink: F32, z: F32, steps: Int) {
  require 0 <= steps < 12,
    0.0 <= sink <= low <= 44_000.0,
    sink >= 208.0,
    has_sunk_at_most(low, sink, z, steps)
  claim F64(z) >= F64(low) - F64(sink) + 0.03, z > 0.0

  cases steps
}

proof fn rises_within(high: F32, z: F32, steps: Int) {
  require 0 <= steps < 12, -300.0 <= high <= 43_772.0, z > 0.0, has_risen_at_most(high, z, steps)
  claim F64(z) <= F64(high) + 208.95, z <= 43_981.0
}

// Within its margin, a lane gets the drifts of a plain step, and is under the ceiling.
pub proof fn drifts_alike(
  corridor: Corridor,
  k: Lane,
  course: Course,
  has_two_segments: Bool,
  z: F32,
  steps: Int,
) {
  require corridor.is_safe(k, course, has_two_segments),
    corridor.has_margin(k, z, steps),
    z > 0.0 or corridor.is_off_ground(k)
  claim 0.0 < z <= 43_981.0, corridor.is_right_at(k, course, has_two_segments, z)

  if corridor.low[k] != -F32.infinity() {
    sinks_within(corridor.low[k], corridor.sink[k], z, steps)
  }

  rises_within(corridor.high[k], z, steps)
}

proof fn moves_within(sink: F32, z: F32, up: F32, hash: u32) {
  spec next = z + nudged_up(up, hash)

  require 0.0 < z <= 43_981.0, up <= 0.0, is_sink_for(sink, up), sink <= 1e7

  claim next < 44_000.0, next >= -2e6, F64(next) <= F64(z) + 18.989
  claim if sink <= 44_000.0 {
    next >= -5000.0 and F64(next) >= F64(z) - F64(sink) / 11.0 + 0.005
  }

  vertical_nudge_is_small(up, hash)
}

proof fn sinks_further(low: F32, sink: F32, z: F32, next: F32, steps: Int) {
  require 0 <= steps < 11,
    208.0 <= sink <= low <= 44_000.0,
    has_sunk_at_most(low, sink, z, steps),
    -5000.0 <= next <= 50_000.0
  require identical(next, z) or F64(next) >= F64(z) - F64(sink) / 11.0 + 0.005
  claim has_sunk_at_most(low, sink, next, steps + 1)
}

proof fn rises_further(high: F32, z: F32, next: F32, steps: Int) {
  require 0 <= steps < 11,
    -300.0 <= high <= 43_772.0,
    z > 0.0,
    has_risen_at_most(high, z, steps),
    -2e6 <= next <= 44_000.0
  require identical(next, z) or F64(next) <= F64(z) + 18.989
  claim has_risen_at_most(high, next, steps + 1)
}

// It keeps within its margin, whether it takes the step or waits for its birth.
pub proof fn keeps_margin(
  corridor: Corridor,
  k: Lane,
  course: Course,
  has_two_segments: Bool,
  z: F32,
  steps: Int,
  hash: u32,
) {
  spec next = z + nudged_up(course.up(z), hash)

  require corridor.is_safe(k, course, has_two_segments), corridor.has_margin(k, z, steps), z > 0.0

  claim next < 44_000.0
  claim steps == 11
    or corridor.has_margin(k, next, steps + 1) and corridor.has_margin(k, z, steps + 1)

  drifts_alike(corridor, k, course, has_two_segments, z, steps)
  moves_within(corridor.sink[k], z, course.up(z), hash)
  if steps < 11 {
    rises_further(corridor.high[k], z, z, steps)
    if corridor.low[k] != -F32.infinity() {
      sinks_further(corridor.low[k], corridor.sink[k], z, z, steps)
    }
  }
}
