// The land and the lines of latitude and longitude that the ash is drawn over.
import ./scenario { Location }

const earth_radius_km = 6371.0

const coasts_text: Str = embed "coasts.txt"

pub const coasts: List<List<Location>> = coasts_text.split_text("\n\n")
  .map(paragraph => read_coast(paragraph))
  .filter(coast => not coast.is_empty())

fn read_coast(paragraph: Str) -> List<Location> {
  paragraph.lines().flat_map(line => line.cut('#').0.words().map(pair => {
    [north, east] = pair.split(',').filter_map(word => word.to_float())
      else panic("coasts.txt has pairs of numbers")
    Location { latitude: north, longitude: east }
  }))
}

// Parallels and meridians, ten degrees apart.
pub fn graticule() -> List<List<Location>> {
  parallels = List.filled_by(7, i => List.filled_by(181, j => degrees(20 + 10 * i, 2 * j)))
  meridians = List.filled_by(36, i => List.filled_by(31, j => degrees(20 + 2 * j, 10 * i)))
  parallels + meridians
}

fn degrees(north: Int, east: Int) -> Location {
  Location { latitude: F64(north), longitude: F64(east) }
}

// Kilometers from the vent, on the flat map.
pub data FromVent { east: F64, north: F64 }

// It's azimuthal equidistant, so every place is at its true distance and bearing from the vent.
pub fn project(vent: Location, place: Location) -> FromVent {
  (from, to) = (vent.latitude.to_radians(), place.latitude.to_radians())
  turn = (place.longitude - vent.longitude).to_radians()
  east = to.cos() * turn.sin()
  north = from.cos() * to.sin() - from.sin() * to.cos() * turn.cos()
  up = from.sin() * to.sin() + from.cos() * to.cos() * turn.cos()
  (distance, bearing) = (earth_radius_km * east.hypot(north).atan2(up), east.atan2(north))
  FromVent { east: distance * bearing.sin(), north: distance * bearing.cos() }
}

// Undoes `project`. The longitude is within 180° of the vent's, so it may be past the date line.
pub fn locate(vent: Location, point: FromVent) -> Location {
  FromVent { east, north } = point
  (from, arc, bearing) =
    (vent.latitude.to_radians(), east.hypot(north) / earth_radius_km, east.atan2(north))

  // These are toward the pole, toward the equator on the vent's meridian, and east of that.
  polar = from.sin() * arc.cos() + from.cos() * arc.sin() * bearing.cos()
  outward = from.cos() * arc.cos() - from.sin() * arc.sin() * bearing.cos()
  eastward = arc.sin() * bearing.sin()
  Location {
    latitude: polar.atan2(outward.hypot(eastward)).to_degrees(),
    longitude: vent.longitude + eastward.atan2(outward).to_degrees(),
  }
}
