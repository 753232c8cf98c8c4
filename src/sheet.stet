// Finds places on a run's map, which is measured from its northwest corner.
import ./basemap
import ./grid { Grid }
import ./scenario { Location }

// The map's squares, centered on the vent.
pub data Sheet { vent: Location, grid: Grid }

pub fn Sheet.project(self, place: Location) -> (F64, F64) {
  (east, north) = basemap.project(@vent, place)
  (@middle() + east, @middle() - north)
}

// Undoes `project`.
pub fn Sheet.locate(self, point: (F64, F64)) -> Location {
  basemap.locate(@vent, point.0 - @middle(), @middle() - point.1)
}

// The vent is this many kilometers east and south of the corner.
fn Sheet.middle(self) -> F64 { F64(@grid.side() * @grid.square_km) / 2.0 }
