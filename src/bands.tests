import ./tally { Deposits }

// The squares that are affected when one particle hangs above the vent of a 3 by 3 map.
fn affected_by(mass: Kilograms, altitude: F32, band: Str, limit: Concentration) -> Int {
  (grid, levels) = (Grid.covering(10, 10), Band.read(band) else panic("that's a band"))
  var air = tally_for(grid, [levels], limit)
  air.add(Deposits { mass, marks: [2 * grid.cell_at(0.0, 0.0, altitude)] })
  region = affected(air, levels, limit)
  region.count()
}

test "a cell of 152.4 cubic km is above 0.2 mg/m^3 with anything over 30,480 kg" {
  expect affected_by(30_480, 100.0, "0-200", 0.2) == 0
  expect affected_by(30_481, 100.0, "0-200", 0.2) == 1
}

test "a limit of zero takes in any ash at all" {
  expect affected_by(0, 100.0, "0-50", 0) == 0
  expect affected_by(1, 100.0, "0-50", 0) == 1
}

test "FL200 is at 6,096 m, and belongs to the band above it" {
  expect ["0-200", "200-350"].map(band => affected_by(1, 6095.9, band, 0)) == [1, 0]
  expect ["0-200", "200-350"].map(band => affected_by(1, 6096.0, band, 0)) == [0, 1]
}

expect Band.read(each("0-50", "SFC-FL050", "000-050")).map(band => "{band}") == "SFC-FL050"
expect Band.read(each("", "200", "200-", "200-200", "350-200", "0-210", "0-1500", "-50-50")) is none
expect Band.read("550-1450") == high_band
