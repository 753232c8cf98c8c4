import ./forecast
import ./scenario

fn position_at(latitude: F64, longitude: F64) -> Text { position(Location { latitude, longitude }) }

test "a position is to the nearest minute, which is never 60" {
  expect position_at(63.63, -19.62) == "N6338 W01937"
  expect position_at(63.9916, -19.9916) == "N6359 W01959"
  expect position_at(63.9917, -19.9917) == "N6400 W02000"
  expect position_at(89.999, 99.999) == "N9000 E10000"
  expect position_at(-5.5, 3.05) == "S0530 E00303"
}

test "after rounding, the equator is N, and 0° and 180° are E" {
  expect position_at(each(-0.008, 0.0, 0.008), each(-0.008, 0.0, 0.008)) == "N0000 E00000"
  expect position_at(-0.009, -0.009) == "S0001 W00001"
  expect position_at(80.0, each(-180.008, -180.0, -179.992, 179.992, 180.0)) == "N8000 E18000"
  expect position_at(80.0, -179.99) == "N8000 W17959"
  expect position_at(80.0, -180.01) == "N8000 E17959"
}

expect levels(Band { bottom: 0, top: 4 }) == "SFC/FL200"
expect levels(Band { bottom: 1, top: 29 }) == "FL050/1450"

test "a time is on the right day, across months, leap days and years" {
  expect when(none, 75) == "T+01:15"
  expect when(time.parse("2028-02-28T22:45:00Z"), 75) == "T+01:15 29/0000Z"
  expect when(time.parse("1900-02-28T22:45:00Z"), 75) == "T+01:15 01/0000Z"
  expect when(time.parse("1969-12-31T23:00:00Z"), 59) == "T+00:59 31/2359Z"
  expect when(time.parse("2099-12-31T23:59:00Z"), 8784 * 60) == "T+8784:00 01/2359Z"
}

test "the start is in the heading, and just the times with ash off the map get the remark" {
  eruption = scenario.parse("""
    start 1900-01-02 03:04 UTC
    height 3 km
    duration 0.1 h
    grain 10 um 100 %
    wind below 3 km from 0 at 100 kt
    """)
  request = Request {
    times: [1, 60],
    bands: [Band { bottom: 7, top: 11 }],
    limit: 10,
    grid: Grid.covering(20, 10),
    particles: 10,
    seed: 0,
    with_advisory: true,
  }

  expect text(eruption, request, forecast.run(eruption, request)) == """
    VA ADVISORY
    STATUS: EXER
    PSN: N6454 W01836
    ERUPTION: 19000102/0304Z
    ASH ABOVE: 10 MG/M3
    FCST VA CLD T+00:01 02/0305Z
    FL350/550 NO VA EXP
    FCST VA CLD T+01:00 02/0404Z
    FL350/550 NO VA EXP
    RMK: ASH OFF THE MAP IS LEFT OUT

    """
}
