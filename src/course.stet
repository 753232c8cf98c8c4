// The tables that give a grain's drift in one step, in meters, at each altitude.
part proofs/course

import ./air
import ./noise { level_nudge, vertical_nudge }
import ./rows { Table, entries, look_up }
import ./scenario { Winds }

// The top of the modeled air. Nothing is nudged above it.
pub const ceiling = 44_000

const step_seconds = 60.0
const meters_per_second_per_knot = 1852.0 / 3600.0

// The fall in a step is a straight line within each of 16 segments of altitude. The real curve has
// a corner at 11 km, which is exactly where the fourth segment ends.
const segment_height = ceiling / entries

const segment_borders = List.filled_by(entries - 1, i => segment_floor(i + 1))

// How many steps are taken between looks at where a packet has got to.
pub const burst = 12

// The most that a grain rises between the starts of a burst's first and last steps. The largest
// nudge is over 1 cm short of its limit, which covers rounding.
pub const rise = F32(burst - 1) * vertical_nudge

// What the check of a course allows for one step's nudge and its rounding. Each is over the largest
// nudge that can be drawn (1,896.1 m and 18.982 m, as noise proves), by enough for the proof of
// gliding. Each is under what `Course.new` leaves (1,898 m and 19 m), so that its F32 sums pass.
const level_allowance = 1897.9
const vertical_allowance = 18.995

// Slices of the air from the lowest up. An unused one is at infinity.
// Pair i is slice i together with the one above it.
pub data Strata {
  floors: Table = [F32.infinity(); entries],
  tops: Table = [F32.infinity(); entries],
  best_from: Table = [F32.infinity(); entries],  // From here up, this pair leaves the most room.
  sinks: Table = [0.0; entries],  // The most that a grain sinks in a burst, in this pair.
}

// The wind's drift in each layer.
pub data Drifts { east: Table = [0.0; entries], north: Table = [0.0; entries] }

// The drift upward in each segment is `base + slope * z`, which is below 0.
pub data Falls { base: Table = [0.0; entries], slope: Table = [0.0; entries] }

pub data Course {
  layers: Strata,
  drifts: Drifts,
  segments: Strata,
  falls: Falls,
  edge: F32,    // Ash stops for good this far from the vent on each axis.
  stride: F32,  // No step goes this far on a level axis.
} where is_fit_for_gliding(layers, drifts, segments, falls, edge, stride)

// The tables come from sines and powers, which a proof can't follow. So this checks all that the
// proof of gliding needs to know about them, once for each grain size.
fn is_fit_for_gliding(
  layers: Strata,
  drifts: Drifts,
  segments: Strata,
  falls: Falls,
  edge: F32,
  stride: F32,
) -> Bool {
  layers.is_stacked()
    and segments.is_stacked()
    and 0.0 < edge <= 12e6
    and stride <= 20_000.0
    and (every i in 0..entries {
      is_within_stride(drifts.east[i], stride) and is_within_stride(drifts.north[i], stride)
    })
    and (every i in 0..entries { segments.is_segment(i, falls) })
    and layers.sinks_enough(segments, falls)
    and segments.sinks_enough(segments, falls)
}

pub fn is_within_stride(drift: F32, stride: F32) -> Bool {
  drift.abs() <= 20_000.0 and F64(drift).abs() + level_allowance <= F64(stride)
}

pub fn Strata.is_stacked(self) -> Bool {
  @floors[0] == 0.0
    and @tops[entries - 1] == F32.infinity()
    and (every i in 1..entries { @floors[i] == @tops[i - 1] })
    and (every i in 0..entries - 1 { @sinks[i] >= rise })
    and every i in 0..entries {
      0.0 < @tops[i] and @floors[i] <= @tops[i] and 0.0 <= @sinks[i] <= 1e7
    }
}

// `segment_at` finds it from its floor to its top, and a grain falls all through it, faster higher
// up.
pub fn Strata.is_segment(self, i: Int, falls: Falls) -> Bool {
  require 0 <= i < entries

  segment_at(@floors[i]) >= i
    and @floors[i] <= F32(ceiling)
    and (i == entries - 1 or segment_at(@tops[i].nextafter(0.0)) <= i)
    and falls.base[i].abs() <= 1e6
    and -10.0 <= falls.slope[i] <= 0.0
    and falls.up(i, @floors[i]) <= 0.0
}

pub fn Falls.up(self, segment: Int, z: F32) -> F32 {
  require 0 <= segment < entries

  @base[segment] + @slope[segment] * z
}

// Each pair's `sinks` allows for the fastest fall in every segment that starts below the pair's
// top.
fn Strata.sinks_enough(self, segments: Strata, falls: Falls) -> Bool {
  every i in 0..entries - 1 {
    every segment in 0..entries {
      segments.floors[segment] >= @tops[i + 1]
        or is_sink_for(
          @sinks[i],
          falls.up(segment, min(segments.tops[segment], min(@tops[i + 1], F32(ceiling)))),
        )
    }
  }
}

// It covers the steps before a burst's last. A millionth more of each fall covers its rounding.
pub fn is_sink_for(sink: F32, up: F32) -> Bool {
  up >= -1e6 and F64(sink) >= F64(burst - 1) * (vertical_allowance - 1.000_001 * F64(up))
}

// What a plain step finds at an altitude.
pub spec fn Course.east(self, z: F32) -> F32 {
  look_up(@drifts.east, last_below(@layers.floors, z))
}

pub spec fn Course.north(self, z: F32) -> F32 {
  look_up(@drifts.north, last_below(@layers.floors, z))
}

pub spec fn Course.up(self, z: F32) -> F32 { @falls.up(segment_at(z), z) }

pub fn Course.new(winds: Winds, micrometers: F64, edge: F32) -> Course {
  claim identical(result.edge, edge)

  var layers = Strata.parted_at(winds[..winds.size - 1].map(layer => F32(layer.top)))
  var drifts = Drifts {}, fastest = 0.0
  for i, layer in winds {
    distance = layer.knots * meters_per_second_per_knot * step_seconds
    drifts.east[i] = F32(-distance * layer.bearing.to_radians().sin())
    drifts.north[i] = F32(-distance * layer.bearing.to_radians().cos())
    fastest = max(fastest, distance)
  }

  var segments = Strata.parted_at(segment_borders), falls = Falls {}
  for i in 0..entries {
    (low, high) = (F64(i * segment_height), F64((i + 1) * segment_height))
    low_fall = step_seconds * air.fall_speed(micrometers * 1e-6, low)
    high_fall = step_seconds * air.fall_speed(micrometers * 1e-6, high)
    slope = (high_fall - low_fall) / (high - low)
    falls.base[i] = -F32(low_fall - slope * low)
    falls.slope[i] = -F32(slope)
  }

  layers.plan_pairs(falls)
  segments.plan_pairs(falls)

  // The extra meter covers rounding, which is a quarter of one at the edge of the widest map.
  Course { layers, drifts, segments, falls, edge, stride: F32(fastest) + level_nudge + 1.0 }
}

fn Strata.parted_at(borders: [F32]) -> Strata {
  var strata = Strata {}
  strata.floors[0] = 0.0
  for i, border in borders { (strata.tops[i], strata.floors[i + 1]) = (border, border) }
  strata
}

// A grain falls fastest at the top of a pair, and a thousandth more covers rounding.
fn Strata.plan_pairs(edit self, falls: Falls) {
  for i in 0..entries - 1 {
    top = min(@tops[i + 1], F32(ceiling))
    fall = -falls.up(segment_at(top), top)
    @sinks[i] = rise + 1.001 * F32(burst - 1) * fall
    @best_from[i] = 0.5 * (@floors[i] + @sinks[i] + @tops[i] - rise)
  }
}

pub inline fn segment_at(z: F32) -> Int {
  (z * (1.0 / F32(segment_height))).to_int_clamped(0, entries - 1)
}

// The pair of segments whose border is nearest.
pub inline fn segment_pair_at(z: F32) -> Int {
  (z * (1.0 / F32(segment_height)) - 0.5).to_int_clamped(0, entries - 2)
}

// The lowest altitude in a segment. Rounding can put that a hair from a multiple of its height.
fn segment_floor(segment: Int) -> F32 {
  var z = F32(segment * segment_height)
  while segment_at(z) >= segment { z = z.nextafter(0.0) }
  while segment_at(z) < segment { z = z.nextafter(F32(ceiling)) }
  z
}

// Finds the last of some rising altitudes that's at or below z, or else the first, by a binary
// search with no branches.
pub inline fn last_below(altitudes: Table, z: F32) -> u32 {
  half: u32 = if z >= altitudes[8] { 8 } else { 0 }
  quarter = if z >= altitudes[Int(half | 4)] { half | 4 } else { half }
  eighth = if z >= altitudes[Int(quarter | 2)] { quarter | 2 } else { quarter }
  if z >= altitudes[Int(eighth | 1)] { eighth | 1 } else { eighth }
}
