// Moves particles a minute at a time, 32 side by side in vector lanes.
//
// Positions are meters east and north of the vent, and above sea level. A particle's position is
// all that says what has become of it: it stops for good at the ground or the edge of the map.
import ./air
import ./scenario { Winds, max_layers }
import ./units { Minute }

pub const lanes = 32

// The top of the modeled air. Nothing is nudged above it.
pub const ceiling = 44_000

const step_seconds = 60.0
const meters_per_second_per_knot = 1852.0 / 3600.0

// The nudges are uniform, and these are their limits in meters. Each is sqrt(6 K t) for a step of t
// seconds, with an eddy diffusivity K of 10,000 m^2/s on the level and 1 m^2/s up and down.
const level_nudge: F32 = 1897.0
const vertical_nudge: F32 = 19.0

// The fall in a step is a straight line within each of 16 segments of altitude. The real curve has
// a corner at 11 km, which is exactly where the fourth segment ends.
const segments = 16
const segment_height = ceiling / segments

// How many steps are taken between looks at whether a whole packet has stopped.
const burst = 16

pub type Lane = Int where 0 <= it < lanes

// Particles of one grain size. A lane that's left as it starts is on the ground, and never moves.
pub data Packet {
  x: [F32; lanes] = [0.0; lanes],
  y: [F32; lanes] = [0.0; lanes],
  z: [F32; lanes] = [0.0; lanes],
  keys: [u32; lanes] = [0; lanes],    // Each chooses its particle's nudges.
  births: [u32; lanes] = [0; lanes],  // A particle waits in the column until this minute.
}

// The map reaches `edge` meters from the vent on each axis.
pub inline fn is_on_map(x: F32, y: F32, edge: F32) -> Bool { (x.abs() < edge) & (y.abs() < edge) }

inline fn is_airborne(x: F32, y: F32, z: F32, edge: F32) -> Bool {
  (z > 0.0) & is_on_map(x, y, edge)
}

// All that a step needs for one grain size, in meters. Each table has 16 entries, so that it's read
// by shuffling registers and not from memory.
pub type Course {
  floors: [F32; max_layers],  // Where each layer begins. An unused one begins at infinity.
  east: [F32; max_layers],
  north: [F32; max_layers],
  fall_base: [F32; segments],
  fall_slope: [F32; segments],
  edge: F32,
}

pub fn Course.new(winds: Winds, micrometers: F64, edge: F32) -> Course {
  var course = Course {
    floors: [F32.infinity(); max_layers],
    east: [0.0; max_layers],
    north: [0.0; max_layers],
    fall_base: [0.0; segments],
    fall_slope: [0.0; segments],
    edge,
  }

  for i, layer in winds {
    distance = layer.knots * meters_per_second_per_knot * step_seconds
    course.floors[i] = if i == 0 { 0.0 } else { F32(winds[i - 1].top) }
    course.east[i] = F32(-distance * layer.bearing.to_radians().sin())
    course.north[i] = F32(-distance * layer.bearing.to_radians().cos())
  }

  for i in 0..segments {
    (low, high) = (F64(i * segment_height), F64((i + 1) * segment_height))
    low_fall = step_seconds * air.fall_speed(micrometers * 1e-6, low)
    high_fall = step_seconds * air.fall_speed(micrometers * 1e-6, high)
    slope = (high_fall - low_fall) / (high - low)
    course.fall_base[i] = F32(low_fall - slope * low)
    course.fall_slope[i] = F32(slope)
  }

  course
}

// Scrambles a number's bits, and never gives two numbers the same result. It's Wellons's lowbias32.
pub inline fn mix(n: u32) -> u32 {
  a = (n ^ (n >> 16)) *% 0x7feb_352d
  b = (a ^ (a >> 15)) *% 0x846c_a68b
  b ^ (b >> 16)
}

// Takes the steps for the minutes in `start..end`. Particles don't affect each other, so the packet
// stays in registers for all of them.
pub simd fn Packet.fly(edit self, course: Course, start: Minute, end: Minute) {
  Course { floors, east, north, fall_base, fall_slope, edge } = copy course
  var x = @x, y = @y, z = @z
  (keys, births) = (@keys, @births)

  var earliest = u32.max_value()
  for k in 0..lanes { earliest = min(earliest, births[k]) }

  for first in max(start, Int(earliest))..end by burst {
    var any_airborne: u32 = 0
    for k in 0..lanes {
      any_airborne |= if is_airborne(x[k], y[k], z[k], edge) { 1 } else { 0 }
    }

    if any_airborne == 0 { break }

    for minute in u32(first)..u32(min(first + burst, end)) {
      salt = mix(minute)
      for k in 0..lanes {
        layer = layer_at(floors, z[k])
        segment = (z[k] * (1.0 / F32(segment_height))).to_int_clamped(0, segments - 1)
        fall = fall_base[segment] + fall_slope[segment] * z[k]

        // The nudge depends on nothing but the key and the minute, so it's repeatable however the
        // work is divided. One hash has enough bits for all three axes.
        noise = mix(keys[k] ^ salt)
        next_x = x[k] + (east[layer] + nudge(noise & 2047, 2048, level_nudge))
        next_y = y[k] + (north[layer] + nudge((noise >> 11) & 2047, 2048, level_nudge))
        next_z = z[k] + (nudge(noise >> 22, 1024, vertical_nudge) - fall)

        moves = is_airborne(x[k], y[k], z[k], edge) & (births[k] <= minute)
        x[k] = if moves { next_x } else { x[k] }
        y[k] = if moves { next_y } else { y[k] }
        z[k] = if moves {
          if next_z < F32(ceiling) { next_z } else { F32(ceiling) }
        } else {
          z[k]
        }
      }
    }
  }

  (@x, @y, @z) = (x, y, z)
}

// Finds the last layer that begins at or below z, by a binary search with no branches.
inline fn layer_at(floors: [F32; max_layers], z: F32) -> Int {
  half: u32 = if z >= floors[8] { 8 } else { 0 }
  quarter = if z >= floors[Int(half | 4)] { half | 4 } else { half }
  eighth = if z >= floors[Int(quarter | 2)] { quarter | 2 } else { quarter }
  Int(if z >= floors[Int(eighth | 1)] { eighth | 1 } else { eighth })
}

// Spreads the draws in `0..count` evenly between `-limit` and `limit`, so that their mean is 0.
inline fn nudge(draw: u32, count: Int, limit: F32) -> F32 {
  (F32(i32.wrap(draw)) - 0.5 * F32(count - 1)) * (2.0 * limit / F32(count))
}
