// The standard atmosphere, and how fast a grain of ash falls through it. Units are SI.

// The air cools up to this altitude, and keeps one temperature above it.
const tropopause = 11_000.0

const gravity = 9.80665
const gas_constant = 287.053
const sea_level_temperature = 288.15
const sea_level_pressure = 101_325.0
const lapse_rate = 0.0065

const grain_density = 2300.0

// Wilson and Huang's measure of a grain's shape, which is 1 for a sphere.
const shape_factor = 0.44

fn temperature(altitude: F64) -> F64 {
  sea_level_temperature - lapse_rate * min(altitude, tropopause)
}

fn density(altitude: F64) -> F64 {
  kelvin = temperature(altitude)
  cooling = (kelvin / sea_level_temperature).pow(gravity / (gas_constant * lapse_rate))
  thinning = (-gravity * max(altitude - tropopause, 0.0) / (gas_constant * kelvin)).exp()
  sea_level_pressure * cooling * thinning / (gas_constant * kelvin)
}

// Sutherland's law.
fn viscosity(altitude: F64) -> F64 {
  kelvin = temperature(altitude)
  1.458e-6 * kelvin * kelvin.sqrt() / (kelvin + 110.4)
}

// Returns the speed at which drag balances a grain's weight. With Wilson and Huang's (1979) drag
// coefficient, that's the root of `inertial * v^2 + viscous * v = weight`.
pub fn fall_speed(diameter: F64, altitude: F64) -> F64 {
  inertial = 2.0 * (1.07 - shape_factor).sqrt() * density(altitude)
  viscous = 24.0 * shape_factor.pow(-0.828) * viscosity(altitude) / diameter
  weight = 4.0 / 3.0 * gravity * grain_density * diameter

  // This form of the root keeps its digits for fine grains, where `viscous` dominates.
  2.0 * weight / (viscous + (viscous * viscous + 4.0 * inertial * weight).sqrt())
}
