// The plain step, which the SIMD one is compared with. It moves one particle in 64-bit floats,
// searches the layers in order, and works out the fall speed afresh in place of using a table. It
// calls none of the program's code, so that a slip there can't be in both.
import math { pi }
import ./scenario { Layer }

// Where a particle is: east and north of the vent, and above sea level.
pub data Meters { x: F64, y: F64, z: F64 }

pub fn step(from: Meters, winds: [Layer], micrometers: F64, key: u32, minute: u32) -> Meters {
  wind = winds.first_where(layer => from.z < F64(layer.top)) else winds[winds.size - 1]
  heading = (wind.bearing + 180.0).to_radians()
  distance = wind.knots * 1852.0 / 60.0
  noise = Int(hash(key ^ hash(minute)))
  Meters {
    x: from.x + distance * heading.sin() + 1897.0 * signed_fraction(noise % 2048, 2048),
    y: from.y + distance * heading.cos() + 1897.0 * signed_fraction(noise / 2048 % 2048, 2048),
    z: min(
      from.z - fall(micrometers, from.z) + 19.0 * signed_fraction(noise / (2048 * 2048), 1024),
      44_000.0,
    ),
  }
}

// The meters that a grain falls in a minute. This searches for the speed at which drag holds up its
// weight, where the program solves for that.
pub fn fall(micrometers: F64, altitude: F64) -> F64 {
  (diameter, (density, viscosity)) = (micrometers / 1e6, atmosphere(altitude))
  weight = 2300.0 * 9.80665 * pi * diameter.powi(3) / 6.0
  var too_slow = 0.0, too_fast = 10_000.0
  for _ in 0..100 {
    speed = 0.5 * (too_slow + too_fast)
    reynolds = density * speed * diameter / viscosity
    drag = 0.5 * density * speed * speed * drag_coefficient(reynolds) * pi * diameter.powi(2) / 4.0
    if drag < weight { too_slow = speed } else { too_fast = speed }
  }

  60.0 * too_slow
}

// Wilson and Huang (1979), for a shape factor of 0.44.
fn drag_coefficient(reynolds: F64) -> F64 {
  24.0 / reynolds * F64(0.44).pow(-0.828) + 2.0 * F64(1.07 - 0.44).sqrt()
}

// The air's density and viscosity. It cools by 6.5 degrees a kilometer as far as 11 km.
fn atmosphere(altitude: F64) -> (F64, F64) {
  kelvin = max(288.15 - 6.5 * altitude / 1000.0, 216.65)
  scale_height = 287.053 * kelvin / 9.80665
  density = 101_325.0 / (287.053 * 288.15)
    * (kelvin / 288.15).pow(9.80665 / (287.053 * 0.0065) - 1.0)
    * (min(11_000.0 - altitude, 0.0) / scale_height).exp()
  (density, 1.458e-6 * kelvin.pow(1.5) / (kelvin + 110.4))
}

fn signed_fraction(draw: Int, count: Int) -> F64 { F64(2 * draw + 1) / F64(count) - 1.0 }

fn hash(n: u32) -> u32 {
  var bits = n
  bits ^= bits >> 16
  bits = bits *% 0x7feb_352d
  bits ^= bits >> 15
  bits = bits *% 0x846c_a68b
  bits ^ (bits >> 16)
}
