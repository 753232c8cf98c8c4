// Draws outlines around a set of the map's squares.

// A place on the map, counted in half squares from its northwest corner.
pub data Point { east: Int, south: Int }

// The corners of a closed line. A point is inside a set of rings if an odd number surround it, so a
// ring within another is a hole.
pub type Ring = List<Point>

// Some squares of a map, which has `side` rows of `side` each.
pub data Region { side: Size, squares: List<Bool> } where squares.size == side * side

pub fn Region.has(self, column: Int, row: Int) -> Bool {
  0 <= column < @side and 0 <= row < @side and @squares[row * @side + column]
}

// Returns rings that pass halfway between the squares in the region and those outside it. These cut
// off the region's corners, so they suit shading, but not a warning.
pub fn Region.trace(self) -> List<Ring> {
  trace_between(0, @side, (column, row) => @has(column, row))
}

// Returns rings that have every square of the region wholly inside, with about a square to spare.
// They may go past the edge of the map.
pub fn Region.enclose(self) -> List<Ring> {
  padded = @side + 2
  var grown = Region { side: padded, squares: List.filled(padded * padded, false) }
  for square, is_in in @squares {
    if not is_in { continue }
    (column, row) = (square % @side, square / @side)
    for near_row in row..row + 3 {
      for near_column in column..column + 3 {
        grown.squares[near_row * padded + near_column] = true
      }
    }
  }

  trace_between(-1, @side + 1, (column, row) => grown.has(column + 1, row + 1))
}

// This is marching squares, for a region whose columns and rows are all in `low..high`.
fn trace_between(low: Int, high: Int, has: fn(Int, Int) -> Bool) -> List<Ring> {
  var next = Map<Point, Point>()
  for row in low..=high {
    for column in low..=high {
      // These are the four squares that meet at a corner, clockwise from the northwest.
      around = [
        has(column - 1, row - 1),
        has(column, row - 1),
        has(column, row),
        has(column - 1, row),
      ]
      for i in 0..4 {
        if not around[i] or around[(i + 1) % 4] { continue }

        // A line comes in after the last square of a run that's inside, and leaves before its
        // first.
        var first = i
        while around[(first + 3) % 4] { first = (first + 3) % 4 }
        next[border(column, row, i)] = border(column, row, (first + 3) % 4)
      }
    }
  }

  var rings = List<Ring>()
  for start in next.keys() {
    var points = List<Point>(), at = start
    while next.swap_remove(at) is some(following) {
      points.push(at)
      at = following
    }

    if not points.is_empty() { rings.push(corners_of(points)) }
  }

  rings
}

// The middle of the border that follows the i-th square around a corner.
fn border(column: Int, row: Int, i: Int) -> Point {
  (east, south) = [(0, -1), (1, 0), (0, 1), (-1, 0)][i]
  Point { east: 2 * column + east, south: 2 * row + south }
}

// Leaves out the points where the line goes straight on.
fn corners_of(points: [Point]) -> Ring {
  var corners = List<Point>()
  for i, at in points {
    (before, after) = (points[(i + points.size - 1) % points.size], points[(i + 1) % points.size])
    is_straight = (at.east - before.east) * (after.south - at.south)
      == (at.south - before.south) * (after.east - at.east)
    if not is_straight { corners.push(at) }
  }

  corners
}
