// Sorts the ground into contours by how much ash has fallen on it.
import ./census { Census }
import ./fates { Particle, mass_in }
import ./grid { Grid }
import ./shapes { Point, Ring, column_of, is_center, row_of, surrounds }
import ./tally { Tally, has_cell }
import ./units { Kilograms }

// Each load is ten times the one before. The last is a layer about a millimeter thick.
pub table Load | milligrams_per_m2: Int {
  trace        | 100
  dusting      | 1000
  light        | 10_000
  moderate     | 100_000
  heavy        | 1_000_000
}

// The ground that has at least this load.
pub data Contour { load: Load, rings: List<Ring> }

// A milligram on each square meter is a kilogram on each square kilometer.
fn Load.per_square(self, grid: Grid) -> Kilograms { @milligrams_per_m2 * grid.square_km.pow(2) }

// Returns an empty tally of the ground, which counts as far as the heaviest load.
pub fn tally_for(grid: Grid) -> Tally {
  claim result.grid == grid, result.is_empty()

  Tally.new(grid, 1, Load.heavy.per_square(grid))
}

// Each load has a contour, from the lightest up, around just the squares that have at least that.
pub spec fn are_contours_of(contours: [Contour], particles: [Particle], grid: Grid) -> Bool {
  opaque
  contours.size == Load.all.size and every i, contour in contours {
    contour.load == Load.all[i] and is_contour_of(contour, particles, grid)
  }
}

spec fn is_contour_of(contour: Contour, particles: [Particle], grid: Grid) -> Bool {
  every center: Point {
    (column, row) = (column_of(center), row_of(center))
    width = 1000 * grid.square_km
    if is_center(center) {
      surrounds(contour.rings, center)
        == (grid.has_square(column, row)
          and 1_000_000 * mass_in(particles, grid, :fallen, grid.number_of(column, row, 0))
            >= contour.load.milligrams_per_m2 * width * width)
    }
  }
}

pub fn contours(census: Census) -> List<Contour> {
  claim are_contours_of(result, census.particles, census.air.grid)

  Load.all.map(load => contour(census, load))
}

fn contour(census: Census, load: Load) -> Contour {
  require census.ground.levels > 0
  claim result.load == load, is_contour_of(result, census.particles, census.air.grid)

  spec grid = census.air.grid
  prove every column: Int {
    every row: Int {
      if grid.has_square(column, row) {
        0 <= grid.number_of(column, row, 0) < census.ground.cells()
      }
    }
  } by {
    has_cell(census.ground, column, row, 0)
  }

  Contour { load, rings: load.rings_on(census.ground) }
}

inline fn Load.rings_on(self, ground: Tally) -> List<Ring> {
  ground.region(0, 1, @per_square(ground.grid)).trace()
}
