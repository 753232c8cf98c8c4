// Sorts the ground into contours by how much ash has fallen on it.
import ./grid { Grid }
import ./shapes { Ring }
import ./tally { Tally }
import ./units { Kilograms }

// Each load is ten times the one before. The last is a layer about a millimeter thick.
pub table Load | milligrams_per_m2: Int {
  trace        | 100
  dusting      | 1000
  light        | 10_000
  moderate     | 100_000
  heavy        | 1_000_000
}

// The ground that has at least this load.
pub data Contour { load: Load, rings: List<Ring> }

// A milligram on each square meter is a kilogram on each square kilometer.
fn Load.per_square(self, grid: Grid) -> Kilograms { @milligrams_per_m2 * grid.square_km.pow(2) }

// Returns an empty tally of the ground, which counts as far as the heaviest load.
pub fn tally_for(grid: Grid) -> Tally { Tally.new(grid, 1, Load.heavy.per_square(grid)) }

pub fn contours(ground: Tally) -> List<Contour> {
  Load.all.map(load => {
    Contour { load, rings: ground.region(0, 1, load.per_square(ground.grid)).trace() }
  })
}
