// Sorts the ground into contours by how much ash has fallen on it.
import ./census { Census }
import ./outline { Region, Ring }

// Each load is ten times the one before. The last is a layer about a millimeter thick.
pub table Load | milligrams_per_m2: Int {
  trace        | 100
  dusting      | 1000
  light        | 10_000
  moderate     | 100_000
  heavy        | 1_000_000
}

// The ground that has at least this load.
pub data Contour { load: Load, rings: List<Ring> }

pub fn contours(census: Census) -> List<Contour> {
  Load.all.map(load => {
    // A milligram on each square meter is a kilogram on each square kilometer.
    least = load.milligrams_per_m2 * census.grid.square_km.pow(2)
    region = Region { side: census.grid.side(), squares: census.ground.map(mass => mass >= least) }
    Contour { load, rings: region.trace() }
  })
}
