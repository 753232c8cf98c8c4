// Finds the squares where a band of flying altitudes has too much ash.
import ./grid { Grid, cell_meters_deep, cells_per_square, flight_levels_per_cell }
import ./outline { Region }
import ./tally { Tally }
import ./units { Kilograms }

// In mg/m^3, so its units are micrograms.
pub type Concentration = Decimal(3) where 0 <= it <= 1000

pub fn concentration_text(limit: Concentration) -> Text { limit.text().without_trailing_zeros() }

// The cells of each square from `bottom` up to but not including `top`.
pub data Band { bottom: Int, top: Int } where 0 <= bottom < top <= cells_per_square

// How many cells high the usual bands reach.
pub const usual_top = 550 / flight_levels_per_cell

pub const usual_bands: List<Band> = [
  Band { bottom: 0, top: 4 },
  Band { bottom: 4, top: 7 },
  Band { bottom: 7, top: usual_top },
]

// All the air above those.
pub const high_band = Band { bottom: usual_top, top: cells_per_square }

pub Band is Shown {
  fn text(self) -> Text {
    bottom = if @bottom == 0 { "SFC" } else { flight_level(@bottom) }
    "{bottom}-{flight_level(@top)}"
  }
}

pub Band is FromText {
  misfit = "has to be two rising flight levels in steps of 50 up to 1450, as in 200-350"

  fn read(text: Str) -> Band? {
    (low, high) = text.cut('-')
    (bottom, top) = (try cells_below(low), try cells_below(try high))
    if 0 <= bottom < top <= cells_per_square { Band { bottom, top } } else { none }
  }
}

// The flight level at the top of this many cells, as in FL050.
pub fn flight_level(cells: Int) -> Text { "FL{level_digits(cells)}" }

pub fn level_digits(cells: Int) -> Text { (cells * flight_levels_per_cell).zero_pad(3) }

fn cells_below(text: Str) -> Int? {
  if text == "SFC" { return 0 }
  level = try text.trim_prefix("FL").parse_digits(10)
  if level % flight_levels_per_cell == 0 { level / flight_levels_per_cell } else { none }
}

// Compares a cell's micrograms with what its cubic meters may hold, with no rounding.
pub spec fn is_above(mass: Int, grid: Grid, limit: Concentration) -> Bool {
  width = grid.square_km * 1000
  mass * 1_000_000_000 > limit.units * (width * width * 1524)
}

// The most that a cell can hold without being above the limit.
pub fn most_allowed(grid: Grid, limit: Concentration) -> Int {
  claim every mass: Kilograms { (mass > result) == is_above(mass, grid, limit) }

  limit.units * (grid.square_km * grid.square_km * cell_meters_deep) / 1000
}

// Returns an empty tally that counts just enough to find where these bands are above the limit.
pub fn tally_for(grid: Grid, bands: [Band], limit: Concentration) -> Tally {
  claim result.grid == grid, result.is_empty()
  claim is_above(result.cap, grid, limit), every band in bands { band.top <= result.levels }

  Tally.new(grid, bands.map(band => band.top).max() else 0, most_allowed(grid, limit) + 1)
}

pub fn affected(air: Tally, band: Band, limit: Concentration) -> Region {
  claim result.side == air.grid.side(), band.top <= air.levels, is_above(air.cap, air.grid, limit)
  claim every column: Int {
    every row: Int {
      result.includes(column, row)
        == (air.grid.has_square(column, row) and any level in band.bottom..band.top {
          is_above(air.counted(air.grid.number_of(column, row, level)), air.grid, limit)
        })
    }
  }

  air.region(band.bottom, band.top, most_allowed(air.grid, limit) + 1)
}
