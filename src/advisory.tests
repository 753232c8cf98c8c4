import random
import ./basemap { FromVent }
import ./clusters
import ./forecast
import ./geometry { holds_square, region_with }
import ./grid { Grid }
import ./model
import ./position { Step }
import ./rounding
import ./scenario { Location }
import ./sheet { Sheet }

expect levels(Band { bottom: 0, top: 4 }) == "SFC/FL200"
expect levels(Band { bottom: 1, top: 29 }) == "FL050/1450"

test "a time is on the right day, across months, leap days and years" {
  expect when(none, 75) == "T+01:15"
  expect when(time.parse("2028-02-28T22:45:00Z"), 75) == "T+01:15 29/0000Z"
  expect when(time.parse("1900-02-28T22:45:00Z"), 75) == "T+01:15 01/0000Z"
  expect when(time.parse("1969-12-31T23:00:00Z"), 59) == "T+00:59 31/2359Z"
  expect when(time.parse("2099-12-31T23:59:00Z"), 8784 * 60) == "T+8784:00 01/2359Z"
}

test "the start is in the heading, and just the times with ash off the map get the remark" {
  eruption = scenario.parse("""
    start 1900-01-02 03:04 UTC
    height 3 km
    duration 0.1 h
    grain 10 um 100 %
    wind below 3 km from 0 at 100 kt
    """)
  request = Request {
    times: [1, 60],
    bands: [Band { bottom: 7, top: 11 }],
    limit: 10,
    grid: Grid.covering(20, 10),
    particles: 10,
    seed: 0,
    advisory_step: 1,
  }

  expect text(eruption, request, forecast.run(eruption, request)) == """
    VA ADVISORY
    STATUS: EXER
    PSN: N6454 W01836
    ERUPTION: 19000102/0304Z
    ASH ABOVE: 10 MG/M3
    SIDES: STRAIGHT ONLY ON AN AZIMUTHAL EQUIDISTANT CHART CENTERED ON PSN
    FCST VA CLD T+00:01 02/0305Z
    FL350/550 NO VA EXP
    FCST VA CLD T+01:00 02/0404Z
    FL350/550 NO VA EXP
    RMK: ASH OFF THE MAP IS LEFT OUT

    """
}

fn degrees_in(word: Str) -> F64 {
  digits = word[1..].parse_digits(10) else panic("digits follow the letter")
  degrees = F64(digits / 100) + F64(digits % 100) / 60.0
  if word[0] is 'S' | 'W' { -degrees } else { degrees }
}

fn place_in(position: Str) -> Location {
  Location { latitude: degrees_in(position[..5]), longitude: degrees_in(position[6..]) }
}

// Plots printed corners as the picture plots a coast.
fn plotted(corners: Str, vent: Location) -> List<FromVent> {
  corners.split_text(" - ").map(corner => basemap.project(vent, place_in(corner)))
}

test "every cell above the limit is wholly inside a polygon that's printed for its time and band" (
  seed: u64,
) {
  var rng = random.new(seed)
  eruption = scenario.parse("""
    vent {60.0 + 12.0 * rng.float()} N {5.0 + 25.0 * rng.float()} W
    height 12 km
    duration 6 h
    mass 1e12 t
    grain {rng.between(1, 60)} um 100 %
    wind below 6 km from {rng.below(360)} at {rng.below(60)} kt
    wind below 9 km from {rng.between(175, 185)} at 400 kt  # Over the pole.
    wind below 12 km from {rng.below(360)} at {rng.below(400)} kt
    """)
  square_km = [1, 6, 10, 25, 999][rng.below(5)]
  request = Request {
    times: [60, 360],
    bands: [Band { bottom: 0, top: 5 }, Band { bottom: 4, top: 9 }],
    limit: 0.2,
    grid: Grid.covering(min(3000, 300 * square_km), square_km),
    particles: 100,
    seed,
    advisory_step: Step(each(1, 5, 10, 15, 30)),
  }

  parts = text(eruption, request, forecast.run(eruption, request)).split_text("FCST VA CLD ").list()
  var squares_checked = 0
  for i, count in model.counts(eruption, request.grid, request.particles, seed, request.times) {
    expect parts[i + 1].starts_with(["T+01:00", "T+06:00"][i])
    for j, band in request.bands {
      polygons = parts[i + 1].lines()
        .filter_map(line => line.strip_prefix(["SFC/FL250 ", "FL200/450 "][j]))
        .filter(rest => rest != "NO VA EXP")
        .map(corners => plotted(corners, eruption.vent))
      expect polygons.all(corners => 4 <= corners.size <= 7)
      for (column, row) in count.squares_above(request.limit, request.grid, band) {
        expect polygons.any(corners => holds_square(corners, request.grid, column, row))
        squares_checked += 1
      }
    }
  }

  expect squares_checked > 0
}

test "so are squares in the very corners of the widest maps, where a minute is longest" (
  seed: u64,
) {
  var rng = random.new(seed)
  vent = Location { latitude: [60.0, 72.0][rng.below(2)], longitude: [-5.0, -30.0][rng.below(2)] }
  grid = Grid.covering(3000, [100, 333, 749, 999][rng.below(4)])
  last = grid.side() - 1
  squares = List.filled_by(rng.below(40), _ => (rng.between(0, last), rng.between(0, last)))
    + [(0, 0), (last, 0), (0, last), (last, last)]
  region = region_with(grid.side(), squares)
  exact = clusters.polygons(region, grid.square_km)
  polygons = rounding.round(exact, region, Sheet { vent, grid }, Step(each(1, 5, 10, 15, 30)))
    .map(polygon => plotted(listed(polygon.corners), vent))
  for (column, row) in squares {
    expect polygons.any(corners => holds_square(corners, grid, column, row))
  }
}

// The center of the azimuthal equidistant chart that an advisory asks for, if it does.
fn chart_named_in(advisory: Str) -> Location? {
  lines = advisory.lines()
  sides = "SIDES: STRAIGHT ONLY ON AN AZIMUTHAL EQUIDISTANT CHART CENTERED ON "
  [name] = lines.filter_map(line => line.strip_prefix(sides)) else return none
  [center] = lines.filter_map(line => line.strip_prefix("{name}: ")) else return none
  place_in(center)
}

test "someone who has only the advisory can draw polygons around each cell's center" (seed: u64) {
  var rng = random.new(seed)
  eruption = scenario.parse("""
    vent {60.0 + 12.0 * rng.float()} N {5.0 + 25.0 * rng.float()} W
    {["", "start 2010-04-14 09:00 UTC"][rng.below(2)]}
    height 12 km
    duration 6 h
    grain 10 um 100 %
    wind below 6 km from {rng.below(360)} at {rng.below(400)} kt
    wind below 12 km from {rng.below(360)} at {rng.below(400)} kt
    """)
  grid = Grid.covering(3000, [10, 25, 200][rng.below(3)])
  request = Request {
    times: [360],
    bands: [Band { bottom: 0, top: 29 }],
    limit: 0,
    grid,
    particles: 100,
    seed,
    advisory_step: Step([1, 5, 10, 15, 30][rng.below(5)]),
  }

  advisory = text(eruption, request, forecast.run(eruption, request))
  center = chart_named_in(advisory) else panic("the advisory doesn't say which chart to use")
  polygons = advisory.lines()
    .filter_map(line => line.strip_prefix("SFC/FL1450 "))
    .map(corners => plotted(corners, center))
  count = model.counts(eruption, grid, request.particles, seed, request.times)[0]
  cells = count.cells_above(request.limit, grid)
  expect not cells.is_empty()
  for (column, row, _) in cells {
    km = [column - grid.reach, grid.reach - row].map(squares => F64(squares * grid.square_km))
    place = basemap.locate(eruption.vent, FromVent { east: km[0], north: km[1] })
    FromVent { east, north } = basemap.project(center, place)
    expect polygons.any(corners => {
      around = corners.map(at => FromVent { east: at.east - east, north: at.north - north })
      holds_square(around, Grid { reach: 0, square_km: 1 }, 0, 0)
    })
  }
}
