// Finds places on a run's map, which is measured from its northwest corner.
import ./basemap { FromVent }
import ./grid { Grid }
import ./scenario { Location }

// Kilometers from the map's northwest corner. A hull's Spot is the same in whole numbers.
pub data FromCorner { east: F64, south: F64 }

// The map's squares, centered on the vent.
pub data Sheet { vent: Location, grid: Grid }

pub fn Sheet.project(self, place: Location) -> FromCorner {
  FromVent { east, north } = basemap.project(@vent, place)
  FromCorner { east: @middle() + east, south: @middle() - north }
}

// Undoes `project`.
pub fn Sheet.locate(self, point: FromCorner) -> Location {
  basemap.locate(@vent, FromVent { east: point.east - @middle(), north: @middle() - point.south })
}

// The vent is this many kilometers east and south of the corner.
fn Sheet.middle(self) -> F64 { F64(@grid.side() * @grid.square_km) / 2.0 }
