// A polygon as it's plotted from rounded corners, which may have dented it or flattened it.
import ./sheet { FromCorner }

pub type Plot { corners: List<FromCorner>, top: F64, bottom: F64, left: F64, right: F64 }

// One of the map's squares, and its width.
pub data Square { column: Int, row: Int, km: Int }

pub fn Plot.new(take corners: List<FromCorner>) -> Plot {
  var left = corners[0].east, right = corners[0].east
  var top = corners[0].south, bottom = corners[0].south
  for FromCorner { east, south } in corners {
    (left, right) = (min(left, east), max(right, east))
    (top, bottom) = (min(top, south), max(bottom, south))
  }

  Plot { corners, top, bottom, left, right }
}

// If it doesn't, it holds none of the row's squares.
pub fn Plot.spans_row(self, row: Int, km: Int) -> Bool {
  @top < F64(row * km) and F64((row + 1) * km) < @bottom
}

// It does if no side so much as touches the square, and an odd number pass east of its top.
// Comparing their bounds first only saves time.
pub fn Plot.holds(self, square: Square) -> Bool {
  Square { column, row, km } = square
  (left, right) = (F64(column * km), F64((column + 1) * km))
  if left <= @left or right >= @right { return false }

  (top, bottom) = (F64(row * km), F64((row + 1) * km))
  var is_inside = false, from = @corners[@corners.size - 1]
  for to in @corners {
    (upper, lower) = if from.south <= to.south { (from, to) } else { (to, from) }
    from = to
    if lower.south < top or upper.south > bottom { continue }

    // These are the ends of the part that's in the square's row.
    enters = if upper.south < top { east_at(top, upper, lower) } else { upper.east }
    leaves = if lower.south > bottom { east_at(bottom, upper, lower) } else { lower.east }
    if max(enters, leaves) < left { continue }
    if min(enters, leaves) <= right { return false }
    if upper.south < top { is_inside = not is_inside }
  }

  is_inside
}

fn east_at(south: F64, upper: FromCorner, lower: FromCorner) -> F64 {
  upper.east + (lower.east - upper.east) * ((south - upper.south) / (lower.south - upper.south))
}
