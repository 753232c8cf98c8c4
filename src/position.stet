// A latitude and longitude as the advisory gives them.
import ./scenario { Location }

// Positions are rounded to a multiple of this many minutes.
pub type Step = Int where it is 1 | 5 | 10 | 15 | 30

// In minutes of arc.
pub data Position { north: Int, east: Int }

const half_turn = 180 * 60

// The longitude is brought into range after it's rounded, so that 180° is always east.
pub fn Position.nearest(place: Location, step: Step) -> Position {
  claim result.is_multiple_of(step), -180 * 60 < result.east <= 180 * 60

  east = nearest_multiple(place.longitude, step)
  Position {
    north: nearest_multiple(place.latitude, step),
    east: half_turn - (half_turn - east).floor_mod(2 * half_turn),
  }
}

fn nearest_multiple(degrees: F64, step: Step) -> Int {
  claim result % step == 0

  steps = (60.0 * degrees / F64(step)).round().to_int() else panic("an angle is finite")
  steps * step
}

pub fn Position.location(self) -> Location {
  Location { latitude: F64(@north) / 60.0, longitude: F64(@east) / 60.0 }
}

pub Position is Shown {
  fn text(self) -> Text {
    latitude = if @north < 0 { "S{angle(-@north, 2)}" } else { "N{angle(@north, 2)}" }
    longitude = if @east < 0 { "W{angle(-@east, 3)}" } else { "E{angle(@east, 3)}" }
    "{latitude} {longitude}"
  }
}

fn angle(minutes: Int, degree_digits: Size) -> Text {
  "{(minutes / 60).zero_pad(degree_digits)}{(minutes % 60).zero_pad(2)}"
}

pub spec fn Position.is_multiple_of(self, minutes: Step) -> Bool {
  @north % minutes == 0 and @east % minutes == 0
}
