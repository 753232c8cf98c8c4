// The plain step, which the SIMD one is compared with. It moves one particle in 64-bit floats,
// searches the layers in order, and works out the fall speed afresh in place of using a table.
import ./air
import ./scenario { Layer }

pub data Position { x: F64, y: F64, z: F64 }

pub fn step(from: Position, winds: [Layer], micrometers: F64, key: u32, minute: u32) -> Position {
  wind = winds.first_where(layer => from.z < F64(layer.top)) else winds[winds.size - 1]
  heading = (wind.bearing + 180.0).to_radians()
  distance = wind.knots * 1852.0 / 60.0
  noise = Int(hash(key ^ hash(minute)))
  Position {
    x: from.x + distance * heading.sin() + 1897.0 * signed_fraction(noise % 2048, 2048),
    y: from.y + distance * heading.cos() + 1897.0 * signed_fraction(noise / 2048 % 2048, 2048),
    z: min(
      from.z - fall(micrometers, from.z) + 19.0 * signed_fraction(noise / (2048 * 2048), 1024),
      44_000.0,
    ),
  }
}

pub fn fall(micrometers: F64, altitude: F64) -> F64 {
  60.0 * air.fall_speed(micrometers / 1e6, altitude)
}

fn signed_fraction(draw: Int, count: Int) -> F64 { F64(2 * draw + 1) / F64(count) - 1.0 }

fn hash(n: u32) -> u32 {
  var bits = n
  bits ^= bits >> 16
  bits = bits *% 0x7feb_352d
  bits ^= bits >> 15
  bits = bits *% 0x846c_a68b
  bits ^ (bits >> 16)
}
