// The written advisory, which gives each band's polygons in latitude and longitude.
import time
import ./bands { Band, concentration_text, flight_level, level_digits }
import ./forecast { Forecast, Request }
import ./notices
import ./position { Position }
import ./scenario { Scenario }
import ./units { Minute, time_label }

pub fn text(scenario: Scenario, request: Request, forecast: Forecast) -> Text {
  require request.advisory_step is not none

  var out = "VA ADVISORY\nSTATUS: EXER\nPSN: {Position.nearest(scenario.vent, 1)}\n"
  if scenario.start is some(start) {
    date = time.date(start)
    out.add("ERUPTION: {date.year}{date.month.zero_pad(2)}{day_and_time(start)}\n")
  }

  out.add("ASH ABOVE: {concentration_text(request.limit)} MG/M3\n")
  out.add("SIDES: STRAIGHT ONLY ON AN AZIMUTHAL EQUIDISTANT CHART CENTERED ON PSN\n")
  for snapshot in forecast.snapshots {
    out.add("FCST VA CLD {when(scenario.start, snapshot.time)}\n")
    for cloud in snapshot.clouds {
      polygons = cloud.polygons else panic("a forecast for an advisory has polygons")
      if polygons.is_empty() { out.add("{levels(cloud.band)} NO VA EXP\n") }
      for polygon in polygons { out.add("{levels(cloud.band)} {listed(polygon.corners)}\n") }
    }

    for note in notices.air_notes(snapshot) { out.add("RMK: {note.upper_ascii()}\n") }
  }

  out
}

fn when(start: Moment?, minute: Minute) -> Text {
  moment = start else return time_label(minute)
  "{time_label(minute)} {day_and_time(moment + 1m * minute)}"
}

fn day_and_time(moment: Moment) -> Text {
  clock = time.time_of_day(moment)
  "{time.date(moment).day.zero_pad(2)}/{clock.hour.zero_pad(2)}{clock.minute.zero_pad(2)}Z"
}

// As in SFC/FL200 and FL200/350.
fn levels(band: Band) -> Text {
  if band.bottom == 0 { return "SFC/{flight_level(band.top)}" }
  "{flight_level(band.bottom)}/{level_digits(band.top)}"
}

fn listed(corners: [Position]) -> Text { corners.map(corner => "{corner}").join(" - ") }
