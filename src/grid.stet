// The map's squares, and the cells of air that are stacked on each of them.
import ./motion { ceiling }

// A cell is 5,000 ft deep, which is 50 flight levels.
pub const flight_levels_per_cell = 50
pub const cell_meters_deep = 1524

pub const cells_per_square = ceiling / cell_meters_deep + 1

// The map is flat, which is too far from the truth beyond this distance.
pub const max_radius_km = 3000

// A map that reaches this far has 29 million cells.
pub const max_reach = 500

pub type SquareKm = Int where 1 <= it <= 1000

// The vent is at the center of the middle square, and there are `reach` more on each side of that.
// Squares are numbered row by row from the northwest corner.
pub data Grid { reach: Int, square_km: SquareKm } where 0 <= reach <= max_reach

pub fn Grid.covering(radius_km: Int, square_km: SquareKm) -> Grid {
  require 0 < radius_km <= min(max_radius_km, max_reach * square_km)

  Grid { reach: radius_km.ceil_div(square_km), square_km }
}

pub fn Grid.side(self) -> Int { 2 * @reach + 1 }

pub fn Grid.squares(self) -> Int { @side() * @side() }

// The distance in meters from the vent to each edge.
pub fn Grid.edge(self) -> F32 { F32(@side() * @square_km * 500) }

pub fn Grid.square_at(self, east: F32, north: F32) -> Int {
  @strip_at(-north) * @side() + @strip_at(east)
}

pub fn Grid.cell_at(self, east: F32, north: F32, altitude: F32) -> Int {
  level = (F64(altitude) / F64(cell_meters_deep)).to_int(0, cells_per_square - 1)
    else panic("airborne ash is between the ground and the ceiling")
  @square_at(east, north) * cells_per_square + level
}

// Returns the column or the row that holds a distance from the vent.
fn Grid.strip_at(self, meters: F32) -> Int {
  ((F64(meters) + F64(@edge())) / F64(@square_km * 1000)).floor().to_int(0, @side() - 1)
    else panic("the point is on the map")
}
