const keflavik = Location { latitude: 63.985, longitude: -22.606 }

expect project(keflavik, keflavik) == (0.0, 0.0)

test "a degree of latitude is 111 km" {
  (east, north) = project(degrees(64, -19), degrees(65, -19))
  expect east.is_near(0.0, 0.001) and north.is_near(111.2, 0.1)
}

test "Heathrow is 1,895 km southeast of Keflavik" {
  (east, north) = project(keflavik, Location { latitude: 51.47, longitude: -0.454 })
  expect east.hypot(north).is_near(1895.0, 5.0) and east > 1000.0 and north < -1000.0
}

test "Iceland's coast encloses about its 103,000 square km" {
  points = coasts[0].map(place => project(keflavik, place))
  var area = 0.0
  for i, (x, y) in points {
    (next_x, next_y) = points[(i + 1) % points.size]
    area += (x * next_y - next_x * y) / 2.0
  }

  expect area.abs().is_near(103_000.0, 6000.0)
}
