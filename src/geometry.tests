// Builds regions, and says whether shapes surround a point or a square, as a program that draws
// them would.
import ./basemap { FromVent }
import ./grid { Grid }
import ./outline { Region }
import ./shapes { Point, Ring }

// Each square is a `(column, row)`.
pub fn region_with(side: Size, squares: [(Int, Int)]) -> Region {
  var region = Region.new(side)
  for (column, row) in squares { region.add(column, row) }
  region
}

// The squares go row by row from the northwest corner.
pub fn region_from(side: Size, squares: [Bool]) -> Region {
  var region = Region.new(side)
  for square, is_in in squares {
    if is_in { region.add(square % side, square / side) }
  }

  region
}

// Counts the lines that a ray crosses on its way east. Distances are in half squares.
pub fn surrounds(rings: [Ring], east: F64, south: F64) -> Bool {
  var is_inside = false
  for ring in rings {
    for i, from in ring {
      to = ring[(i + 1) % ring.size]
      if (F64(from.south) > south) == (F64(to.south) > south) { continue }
      along = (south - F64(from.south)) / F64(to.south - from.south)
      if east < F64(from.east) + along * F64(to.east - from.east) { is_inside = not is_inside }
    }
  }

  is_inside
}

// It does if the square's center is inside, and no line so much as touches the square.
pub fn surrounds_square(rings: [Ring], column: Int, row: Int) -> Bool {
  center = Point { east: 2 * column + 1, south: 2 * row + 1 }
  for ring in rings {
    for i, from in ring {
      if touches(from, ring[(i + 1) % ring.size], center) { return false }
    }
  }

  surrounds(rings, F64(center.east), F64(center.south))
}

// A line misses a square if they're apart on either axis, or at right angles to the line.
fn touches(from: Point, to: Point, center: Point) -> Bool {
  (east, south) = (to.east - from.east, to.south - from.south)
  min(from.east, to.east) <= center.east + 1
    and max(from.east, to.east) >= center.east - 1
    and min(from.south, to.south) <= center.south + 1
    and max(from.south, to.south) >= center.south - 1
    and (east * (center.south - from.south) - south * (center.east - from.east)).abs()
      <= east.abs() + south.abs()
}

// It does if the square's center is inside, and no side so much as touches the square. Rounding can
// dent a polygon, so this doesn't take it to be convex.
pub fn holds_square(corners: [FromVent], grid: Grid, column: Int, row: Int) -> Bool {
  km = F64(grid.square_km)
  (east, north, half) = (km * F64(column - grid.reach), km * F64(grid.reach - row), km / 2.0)
  around = corners.map(corner => (corner.east - east, corner.north - north))
  var is_inside = false
  for i, (x, y) in around {
    (next_x, next_y) = around[(i + 1) % around.size]
    is_alongside =
      max(min(x, next_x), min(y, next_y)) <= half and min(max(x, next_x), max(y, next_y)) >= -half
    sweep = x * next_y - y * next_x
    if is_alongside and sweep.abs() <= half * ((next_x - x).abs() + (next_y - y).abs()) {
      return false
    }

    if (y > 0.0) != (next_y > 0.0) and sweep / (next_y - y) > 0.0 { is_inside = not is_inside }
  }

  is_inside
}

test "the check refuses a square that's outside, or that a side cuts" {
  grid = Grid.covering(10, 10)
  diamond = [(0.0, 11.0), (11.0, 0.0), (0.0, -11.0), (-11.0, 0.0)].map(((east, north)) => FromVent {
    east,
    north,
  })

  expect holds_square(diamond, grid, 1, 1)
  expect not holds_square(diamond, grid, each(-3, 0, 2, 5), 1)
}
