// The map's squares, and the cells of air that are stacked on each of them.
import ./course { ceiling }
import ./rows { greater, lesser }

// A cell is 5,000 ft deep, which is 50 flight levels.
pub const flight_levels_per_cell = 50
pub const cell_meters_deep = 1524

pub const cells_per_square = ceiling / cell_meters_deep + 1

// The map is flat, which is too far from the truth beyond this distance.
pub const max_radius_km = 3000

// A map that reaches this far has 29 million cells.
pub const max_reach = 500

// Each level is cut into square tiles, so that memory is only spent where there's ash.
const tile_bits = 4
pub const tile_side = 1 << tile_bits
pub const cells_per_tile = tile_side * tile_side

pub type SquareKm = Int where 1 <= it <= 1000

// The vent is at the center of the middle square, and there are `reach` more on each side of that.
// Columns and rows are counted from the northwest corner.
pub data Grid { reach: Int, square_km: SquareKm } where 0 <= reach <= max_reach

pub fn Grid.covering(radius_km: Int, square_km: SquareKm) -> Grid {
  require 0 < radius_km <= min(max_radius_km, max_reach * square_km)

  Grid { reach: radius_km.ceil_div(square_km), square_km }
}

pub fn Grid.side(self) -> Int { 2 * @reach + 1 }

pub fn Grid.squares(self) -> Int { @side() * @side() }

pub fn Grid.tiles_per_side(self) -> Int { (@side() + tile_side - 1) / tile_side }

pub fn Grid.tiles_per_level(self) -> Int { @tiles_per_side() * @tiles_per_side() }

// The distance in meters from the vent to each edge.
pub fn Grid.edge(self) -> F32 { F32(@side() * @square_km * 500) }

// The same for the widest map of these squares, even if it would have too many of them to draw.
pub fn far_edge(square_km: SquareKm) -> F32 {
  F32((2 * max_radius_km.ceil_div(square_km) + 1) * square_km * 500)
}

// The distances east and south of the vent that are on a map, from `low` up to but not `high`.
pub data Extent { low: F32, high: F32 }

// A square has its western and northern borders, so a map has to have those edges, or its cells
// would hold less than a wider map's. Ash that has stopped at the far edge is on no map.
pub fn Grid.extent(self) -> Extent {
  far = far_edge(@square_km)
  Extent { low: -lesser(@edge(), far.nextafter(0.0)), high: lesser(@edge(), far) }
}

pub inline fn Extent.has(self, east: F32, north: F32) -> Bool {
  (@low <= lesser(east, -north)) & (greater(east, -north) < @high)
}

// Both the counting and its claims ask an extent what's on the map, so this says what it answers.
// No proof calls it, but README.md relies on it for what's counted as on the map.
pub proof fn extent_is_the_map(grid: Grid, east: F32, north: F32) {
  spec (edge, far) = (grid.edge(), far_edge(grid.square_km))

  require not east.is_nan(), not north.is_nan()

  claim grid.extent().has(east, north)
    == (-edge <= east < edge and -edge < north <= edge and east.abs() < far and north.abs() < far)
}

// Cells are numbered by level, then by tile, and then row by row within the tile.
pub spec fn Grid.number_of(self, column: Int, row: Int, level: Int) -> Int {
  across = @tiles_per_side()
  tile = (level * across + row / tile_side) * across + column / tile_side
  tile * cells_per_tile + row % tile_side * tile_side + column % tile_side
}

pub spec fn Grid.has_square(self, column: Int, row: Int) -> Bool {
  0 <= column < @side() and 0 <= row < @side()
}

// A cell's number says just where it is, so no two cells share one.
pub proof fn number_says_where(grid: Grid, column: Int, row: Int, level: Int) {
  spec number = grid.number_of(column, row, level)
  spec tile = number / cells_per_tile
  spec across = grid.tiles_per_side()

  require grid.has_square(column, row), level >= 0

  claim level * grid.tiles_per_level() <= tile < (level + 1) * grid.tiles_per_level(), number >= 0
  claim column == tile % across * tile_side + number % tile_side
  claim row == tile / across % across * tile_side + number % cells_per_tile / tile_side

  digits(level * across + row / tile_side, across, column / tile_side)
}

proof fn digits(high: Int, base: Int, low: Int) {
  require high >= 0, 0 <= low < base
  claim (high * base + low) / base == high, (high * base + low) % base == low
}

pub inline fn Grid.cell(self, column: u32, row: u32, level: u32) -> u32 {
  claim result == @number_of(column, row, level)

  across = u32(@tiles_per_side())
  tile = (level * across + (row >> tile_bits)) * across + (column >> tile_bits)
  (tile * tile_side + (row & (tile_side - 1))) * tile_side + (column & (tile_side - 1))
}

// Ash on the ground is in the lowest level. Every lane of a vector is asked at once, so a point
// that's off the map gets a number too, which means nothing.
pub inline fn Grid.cell_at(self, east: F32, north: F32, altitude: F32) -> u32 {
  @cell(@strip_at(east), @strip_at(-north), level_at(altitude))
}

// Returns the column or the row that holds a distance from the vent. Multiplying only finds the
// nearest border, and an exact comparison then says which side of it the point is on.
inline fn Grid.strip_at(self, meters: F32) -> u32 {
  width = F32(@square_km * 1000)
  before = (meters * (1.0 / width)).floor()
  strip = if meters >= (before + 0.5) * width { before + 1.0 } else { before }
  u32((strip + F32(@reach)).to_int_clamped(0, 2 * max_reach))
}

inline fn level_at(altitude: F32) -> u32 {
  above = (altitude * (1.0 / F32(cell_meters_deep)) + 0.5).floor()
  level = if altitude >= above * F32(cell_meters_deep) { above } else { above - 1.0 }
  u32(level.to_int_clamped(0, cells_per_square - 1))
}
