// Says whether rings surround a point or a square, as a program that draws them would.
import ./outline { Region }
import ./shapes { Point, Ring }

// The squares go row by row from the northwest corner.
pub fn region_from(side: Size, squares: [Bool]) -> Region {
  var region = Region.new(side)
  for square, is_in in squares {
    if is_in { region.add(square % side, square / side) }
  }

  region
}

// Counts the lines that a ray crosses on its way east. Distances are in half squares.
pub fn surrounds(rings: [Ring], east: F64, south: F64) -> Bool {
  var is_inside = false
  for ring in rings {
    for i, from in ring {
      to = ring[(i + 1) % ring.size]
      if (F64(from.south) > south) == (F64(to.south) > south) { continue }
      along = (south - F64(from.south)) / F64(to.south - from.south)
      if east < F64(from.east) + along * F64(to.east - from.east) { is_inside = not is_inside }
    }
  }

  is_inside
}

// It does if the square's center is inside, and no line so much as touches the square.
pub fn surrounds_square(rings: [Ring], column: Int, row: Int) -> Bool {
  center = Point { east: 2 * column + 1, south: 2 * row + 1 }
  for ring in rings {
    for i, from in ring {
      if touches(from, ring[(i + 1) % ring.size], center) { return false }
    }
  }

  surrounds(rings, F64(center.east), F64(center.south))
}

// A line misses a square if they're apart on either axis, or at right angles to the line.
fn touches(from: Point, to: Point, center: Point) -> Bool {
  (east, south) = (to.east - from.east, to.south - from.south)
  min(from.east, to.east) <= center.east + 1
    and max(from.east, to.east) >= center.east - 1
    and min(from.south, to.south) <= center.south + 1
    and max(from.south, to.south) >= center.south - 1
    and (east * (center.south - from.south) - south * (center.east - from.east)).abs()
      <= east.abs() + south.abs()
}
