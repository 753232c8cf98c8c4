const keflavik = Location { latitude: 63.985, longitude: -22.606 }

expect project(keflavik, keflavik) == FromVent { east: 0.0, north: 0.0 }

test "a degree of latitude is 111 km" {
  FromVent { east, north } = project(degrees(64, -19), degrees(65, -19))
  expect east.is_near(0.0, 0.001) and north.is_near(111.2, 0.1)
}

test "Heathrow is 1,895 km southeast of Keflavik" {
  FromVent { east, north } = project(keflavik, Location { latitude: 51.47, longitude: -0.454 })
  expect east.hypot(north).is_near(1895.0, 5.0) and east > 1000.0 and north < -1000.0
}

test "Iceland's coast encloses about its 103,000 square km" {
  points = coasts[0].map(place => project(keflavik, place))
  var area = 0.0
  for i, point in points {
    next = points[(i + 1) % points.size]
    area += (point.east * next.north - next.east * point.north) / 2.0
  }

  expect area.abs().is_near(103_000.0, 6000.0)
}

test "a point is located where the map would put it back, even at the pole or far past the edge" {
  vent = each(keflavik, degrees(60, -30), degrees(72, -5))
  to_pole = project(vent, degrees(90, 0)).north
  east = each(-9000.0, -4500.0, -0.5, 0.0, 700.0, 4500.0)
  north = each(-9000.0, -15.0, 0.0, to_pole - 0.01, to_pole, to_pole + 0.01, 4500.0)
  back = project(vent, locate(vent, FromVent { east, north }))
  expect back.east.is_near(east, 1e-6) and back.north.is_near(north, 1e-6)
}
