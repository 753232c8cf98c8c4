// Chooses the positions that the advisory prints for a band's polygons.
import ./basemap
import ./grid { Grid }
import ./polygon { Polygon }
import ./position { Position, Step }
import ./scenario { Location }

// The map that positions are plotted on, and how round they have to be.
pub data Rounding { vent: Location, grid: Grid, step: Step }

// The corners of each polygon, in order.
pub fn Rounding.positions(self, polygons: [Polygon]) -> List<List<Position>> {
  polygons.map(polygon => polygon.corners().map(corner => @nearest(corner)))
}

fn Rounding.nearest(self, point: (F64, F64)) -> Position {
  (east, south) = point
  Position.nearest(basemap.locate(@vent, east - @middle(), @middle() - south), @step)
}

// The vent is this many kilometers east and south of the map's northwest corner.
fn Rounding.middle(self) -> F64 { F64(@grid.side() * @grid.square_km) / 2.0 }
