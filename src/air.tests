import ./plain

test "the air matches the published standard atmosphere" {
  expect density(0.0).is_near(1.225, 0.0005)
  expect density(5000.0).is_near(0.7361, 0.0005)
  expect density(11_000.0).is_near(0.3639, 0.0005)
  expect density(20_000.0).is_near(0.0880, 0.0005)
  expect viscosity(0.0).is_near(1.789e-5, 1e-8)
  expect viscosity(15_000.0).is_near(1.422e-5, 1e-8)
}

test "fine ash falls at about half the speed that Stokes's law gives a sphere" {
  stokes = 2300.0 * 9.81 * 1e-5 * 1e-5 / (18.0 * 1.789e-5)
  expect (fall_speed(1e-5, 0.0) / stokes).is_near(0.507, 0.005)
}

test "a stone's speed goes with the square root of its size" {
  expect (fall_speed(0.064, 0.0) / fall_speed(0.016, 0.0)).is_near(2.0, 0.01)
}

test "a grain falls faster if it's larger, or higher up" {
  diameter = 1e-6 * F64(1 << each(0..16))
  altitude = 4000.0 * F64(each(0..11))
  speed = fall_speed(diameter, altitude)
  expect speed > 0.0
  expect fall_speed(2.0 * diameter, altitude) > speed
  expect fall_speed(diameter, altitude + 4000.0) > speed
}

test "the formula gives the speed that a search finds, for the least grain up to the greatest" {
  micrometers = each(0.1, 1.0, 10.0, 63.0, 250.0, 1000.0, 8000.0, 64_000.0)
  altitude = 2750.0 * F64(each(0..=16))
  speed = fall_speed(micrometers * 1e-6, altitude)
  expect (60.0 * speed / plain.fall(micrometers, altitude)).is_near(1.0, 1e-13)
}
