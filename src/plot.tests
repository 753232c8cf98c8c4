import random
import ./basemap { FromVent }
import ./geometry { holds_square }
import ./grid { Grid }

// The square is from 10 to 20 km on both axes.
fn holds_it(corners: [(Int, Int)]) -> Bool {
  shape = Plot(corners.map(((x, y)) => FromCorner { east: F64(x), south: F64(y) }))
  shape.holds(Square { column: 1, row: 1, km: 10 })
}

test "a square that a side only touches isn't held" {
  expect holds_it([(9, 9), (21, 9), (21, 21), (9, 21)])
  expect not holds_it([(9, 10), (21, 10), (21, 21), (9, 21)])
  expect holds_it([(15, 4), (26, 15), (15, 26), (4, 15)])
  expect not holds_it([(15, 5), (25, 15), (15, 26), (4, 15)])
}

test "nor is one in a dent, or one whose polygon has been flattened" {
  expect not holds_it([(0, 0), (15, 90), (30, 0), (30, 99), (0, 99)])
  expect not holds_it([(0, 15), (30, 15), (30, 15), (0, 15)])
  expect not holds_it([(15, 15), (15, 15), (15, 15)])
}

test "corners may be alike, or level with the square's top" {
  expect holds_it([(0, 0), (30, 0), (30, 0), (35, 10), (40, 10), (30, 30), (0, 30), (0, 10)])
}

test "any corners at all hold just the squares that the tests' own check says" (seed: u64) {
  var rng = random.new(seed)
  grid = Grid { reach: 10, square_km: 4 }
  corners = List.filled_by(rng.between(3, 7), _ => FromCorner {
    east: 84.0 * rng.float(),
    south: 84.0 * rng.float(),
  })

  shape = Plot(corners)
  from_vent = corners.map(at => FromVent { east: at.east - 42.0, north: 42.0 - at.south })
  for row in 0..grid.side() {
    for column in 0..grid.side() {
      is_held = holds_square(from_vent, grid, column, row)
      expect shape.holds(Square { column, row, km: 4 }) == is_held
      expect shape.spans_row(row, 4) or not is_held
    }
  }
}
