// The written advisory, which gives each band's polygons in latitude and longitude.
import time
import ./bands { Band }
import ./basemap
import ./forecast { Forecast, Request }
import ./grid { Grid }
import ./polygon { Polygon }
import ./scenario { Location, Scenario }
import ./units { Minute, time_label }

pub fn text(scenario: Scenario, request: Request, forecast: Forecast) -> Text {
  // Otherwise there would be no polygons, and every band would be called clear.
  require request.with_advisory

  var out = "VA ADVISORY\nSTATUS: EXER\nPSN: {position(scenario.vent)}\n"
  if scenario.start is some(start) {
    date = time.date(start)
    out.add("ERUPTION: {date.year}{date.month.zero_pad(2)}{day_and_time(start)}\n")
  }

  out.add("ASH ABOVE: {request.limit.text().without_trailing_zeros()} MG/M3\n")
  for snapshot in forecast.snapshots {
    out.add("FCST VA CLD {when(scenario.start, snapshot.time)}\n")
    for cloud in snapshot.clouds {
      if cloud.polygons.is_empty() { out.add("{levels(cloud.band)} NO VA EXP\n") }
      for polygon in cloud.polygons {
        out.add("{levels(cloud.band)} {positions(polygon, scenario.vent, request.grid)}\n")
      }
    }

    if snapshot.ledger.off_map != 0 { out.add("RMK: ASH OFF THE MAP IS LEFT OUT\n") }
  }

  out
}

fn when(start: Moment?, minute: Minute) -> Text {
  moment = start else return time_label(minute)
  "{time_label(minute)} {day_and_time(moment + 1m * minute)}"
}

fn day_and_time(moment: Moment) -> Text {
  clock = time.time_of_day(moment)
  "{time.date(moment).day.zero_pad(2)}/{clock.hour.zero_pad(2)}{clock.minute.zero_pad(2)}Z"
}

// As in SFC/FL200 and FL200/350.
fn levels(band: Band) -> Text { "{band}".replace("SFC-", "SFC/").replace("-FL", "/") }

fn positions(polygon: Polygon, vent: Location, grid: Grid) -> Text {
  middle = F64(grid.side() * grid.square_km) / 2.0
  polygon.corners()
    .map(((east, south)) => position(basemap.locate(vent, east - middle, middle - south)))
    .join(" - ")
}

// It's rounded before the letters are chosen, so that the equator is N, and 0° and 180° are E.
fn position(place: Location) -> Text {
  north = nearest_minute(place.latitude)
  east = 180 * 60 - (180 * 60 - nearest_minute(place.longitude)).floor_mod(360 * 60)
  latitude = if north < 0 { "S{angle(-north, 2)}" } else { "N{angle(north, 2)}" }
  longitude = if east < 0 { "W{angle(-east, 3)}" } else { "E{angle(east, 3)}" }
  "{latitude} {longitude}"
}

fn nearest_minute(degrees: F64) -> Int {
  (60.0 * degrees).round().to_int() else panic("an angle is finite")
}

fn angle(minutes: Int, degree_digits: Size) -> Text {
  "{(minutes / 60).zero_pad(degree_digits)}{(minutes % 60).zero_pad(2)}"
}
