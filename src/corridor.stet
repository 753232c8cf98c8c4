// The air around each of a packet's lanes, which is looked up once and then used for many steps.
part proofs/corridor

import ./course {
  Course, Strata, ceiling, fall_is_allowed_for, finds_layer, finds_segment, floors_rise,
  is_sink_for, last_below, rise, segment_pair_at,
}
import ./noise { nudged_up, vertical_nudge, vertical_nudge_is_small }
import ./rows {
  Lane, LaneSet, Row, Table, Words, choose, greater, lanes, lanes_where, lesser, look_up, row_of,
  words_of,
}

// A corridor is only narrowed if that leaves this many meters to spare, so that it lasts a while.
const slack: F32 = 50.0

// For each lane, a table's entries for the strata on either side of a border.
type Pairs { below: Row, above: Row }

// For each lane, two layers that meet at `border`.
type LayerPairs { border: Row, east: Pairs, north: Pairs }

// The same for two segments.
type SegmentPairs { border: Row, base: Pairs, slope: Pairs }

// A lane that starts a burst between `low` and `high` takes all its steps in these two layers and
// these two segments, and stays under the ceiling. It drops by no more than `sink` on the way.
pub type Corridor { winds: LayerPairs, falls: SegmentPairs, low: Row, high: Row, sink: Row }

pub inline fn Corridor.around(course: Course, z: Row) -> Corridor {
  claim every k in 0..lanes { result.is_safe(k, course, has_two_segments: true) }

  Course { layers, drifts, segments, falls, .. } = course
  layer = words_of(k => last_below(layers.best_from, z[k]))
  segment = words_of(k => u32(segment_pair_at(z[k])))
  (next_layer, next_segment) = (words_of(k => layer[k] +% 1), words_of(k => segment[k] +% 1))

  sink = row_of(k => lesser(look_up(layers.sinks, layer[k]), look_up(segments.sinks, segment[k])))
  corridor = Corridor {
    winds: LayerPairs {
      border: row_of(k => look_up(layers.tops, layer[k])),
      east: Pairs.of(drifts.east, layer, next_layer),
      north: Pairs.of(drifts.north, layer, next_layer),
    },
    falls: SegmentPairs {
      border: row_of(k => look_up(segments.tops, segment[k])),
      base: Pairs.of(falls.base, segment, next_segment),
      slope: Pairs.of(falls.slope, segment, next_segment),
    },
    low: row_of(k => {
      floor = greater(look_up(layers.floors, layer[k]), look_up(segments.floors, segment[k]))
      choose(floor > 0.0, floor + sink[k], -F32.infinity())
    }),
    high: row_of(k => {
      top = lesser(look_up(layers.tops, next_layer[k]), look_up(segments.tops, next_segment[k]))
      lesser(top, F32(ceiling) - vertical_nudge) - rise
    }),
    sink,
  }

  prove every k in 0..lanes { corridor.is_safe(k, course, has_two_segments: true) } by {
    starts_safe(corridor, k, course, layer[k], segment[k])
  }

  corridor
}

inline fn Pairs.of(values: Table, below: Words, above: Words) -> Pairs {
  claim every k in 0..lanes { result.has(k, values, below[k], above[k]) }

  Pairs {
    below: row_of(k => look_up(values, below[k])),
    above: row_of(k => look_up(values, above[k])),
  }
}

pub spec fn Corridor.has_inside(self, k: Lane, z: F32) -> Bool { @low[k] < z < @high[k] }

pub inline fn Corridor.lanes_inside(self, z: Row) -> LaneSet {
  claim every k in 0..lanes { has_bit(result, k) == @has_inside(k, z[k]) }

  lanes_where(k => (@low[k] < z[k]) & (z[k] < @high[k]))
}

pub inline fn Corridor.lanes_near_ground(self, z: Row) -> LaneSet {
  lanes_where(k => z[k] - slack <= @sink[k])
}

// Narrows it so that no lane lands before the last step of a burst.
pub inline fn Corridor.stay_off_ground(edit self, course: Course) {
  proved require every k in 0..lanes { @is_safe(k, course, has_two_segments: true) }
  claim every k in 0..lanes {
    @is_safe(k, course, has_two_segments: true) and @is_off_ground(k)
  }

  for k in 0..lanes { @low[k] = greater(@low[k], @sink[k]) }
}

pub inline fn Corridor.lanes_near_other_segment(self, z: Row) -> LaneSet {
  lanes_where(k => {
    (z[k] + (rise + slack) >= @falls.border[k]) & (z[k] - slack <= @falls.border[k] + @sink[k])
  })
}

// Narrows it to the segment that each lane is in, which takes the lower one's place in its pair.
pub inline fn Corridor.stay_in_segment(edit self, course: Course, z: Row) {
  proved require every k in 0..lanes {
    @is_safe(k, course, has_two_segments: true) and @is_off_ground(k)
  }

  claim every k in 0..lanes {
    @is_safe(k, course, has_two_segments: false) and @is_off_ground(k)
  }

  spec before = self
  for k in 0..lanes {
    is_above = z[k] >= @falls.border[k]
    @low[k] = choose(is_above, greater(@low[k], @falls.border[k] + @sink[k]), @low[k])
    @high[k] = choose(is_above, @high[k], lesser(@high[k], @falls.border[k] - rise))
    @falls.base.below[k] = choose(is_above, @falls.base.above[k], @falls.base.below[k])
    @falls.slope.below[k] = choose(is_above, @falls.slope.above[k], @falls.slope.below[k])
  }

  prove every k in 0..lanes {
    @is_safe(k, course, has_two_segments: false) and @is_off_ground(k)
  } by {
    stays_in_segment(before, self, k, course, z[k] >= before.falls.border[k])
  }
}

// These three give a lane's drift in one step.
pub inline fn Corridor.east(self, k: Lane, z: F32) -> F32 {
  choose(z >= @winds.border[k], @winds.east.above[k], @winds.east.below[k])
}

pub inline fn Corridor.north(self, k: Lane, z: F32) -> F32 {
  choose(z >= @winds.border[k], @winds.north.above[k], @winds.north.below[k])
}

pub inline fn Corridor.up(self, k: Lane, z: F32, has_two_segments: Bool) -> F32 {
  below = @falls.base.below[k] + @falls.slope.below[k] * z
  above = @falls.base.above[k] + @falls.slope.above[k] * z
  choose(has_two_segments & (z >= @falls.border[k]), above, below)
}
