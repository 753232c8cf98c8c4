// Gathers a band's squares into the advisory's separate clouds, and finds the polygon of each.
part proofs/clusters

import ./grid { SquareKm }
import ./hull { Hull, Side, Spot, clears_part, takes_in }
import ./outline { Region, on_map }
import ./polygon { Polygon }

// How far each of a square's sides is moved out.
const margin_km = 10

pub fn polygons(region: Region, square_km: SquareKm) -> List<Polygon> {
  claim every column: Int {
    every row: Int {
      if region.includes(column, row) { is_fenced_in(result, column, row, square_km) }
    }
  }

  clouds = hulls(region, square_km)
  widened = clouds.map(cloud => Polygon.around(cloud))
  proof widening_loses_nothing(clouds, widened, region, square_km)
  widened
}

// Whether the polygon has the square inside it, with the whole margin to spare.
pub fn has_room_for(fence: Polygon, column: Int, row: Int, square_km: SquareKm) -> Bool {
  spots = enlarged_corners(column, column + 1, row, square_km)
  fence.sides.all(side => spots.all(spot => side.depth(spot) >= 0))
}

// No two of the hulls touch, and they're in the reading order of their first corners. A hull only
// grows when it's joined to another, so the order of joining makes no difference to the result.
fn hulls(region: Region, square_km: SquareKm) -> List<Hull> {
  claim covers_rows(result, region, region.side, square_km)

  // These are all apart. Each reaches the row that it was added in, so their bottoms are in order.
  var settled = List<Hull>()
  for row in 0..region.side {
    invariant covers_rows(settled, region, row, square_km)

    var waiting = strips(region, row, square_km)
    while waiting.pop() is some(strip) {
      invariant covers_rows(settled + waiting, region, row + 1, square_km)

      settle(strip, edit settled, edit waiting)
    }
  }

  settled.sorted_by(cloud => cloud.corners[0].reading_order())
}

// The hull of each unbroken run of squares in a row.
fn strips(region: Region, row: Int, square_km: SquareKm) -> List<Hull> {
  claim every x in 0..region.side {
    if region.includes(x, row) { covers(result, x, row, square_km) }
  }

  var found = List<Hull>(), first = 0
  for column in 0..region.side + 1 {
    invariant 0 <= first <= column and (first == column or region.includes(column - 1, row))
    invariant every x in 0..first {
      if region.includes(x, row) { covers(found, x, row, square_km) }
    }

    if region.has(column, row) { continue }
    if first < column { found.push(enlarged(first, column, row, square_km)) }
    first = column + 1
  }

  found
}

// The hull of a row's squares from `first` up to but not including `end`.
fn enlarged(first: Int, end: Int, row: Int, square_km: SquareKm) -> Hull {
  claim every column in first..end { spans(result.corners, column, row, square_km) }

  spots = enlarged_corners(first, end, row, square_km)
  strip = Hull.around(spots)
  proof spans_its_squares(strip.corners, spots, first, end, row, square_km)
  strip
}

fn enlarged_corners(first: Int, end: Int, row: Int, square_km: SquareKm) -> [Spot; 4] {
  (left, right) = (first * square_km - margin_km, end * square_km + margin_km)
  (top, bottom) = (row * square_km - margin_km, (row + 1) * square_km + margin_km)
  [
    Spot { east: left, south: top },
    Spot { east: right, south: top },
    Spot { east: left, south: bottom },
    Spot { east: right, south: bottom },
  ]
}

// Grows a cloud until it touches no other. It takes in the waiting ones too, so that a large cloud
// is compared with the specks beside it a few times for each row, and not for each of its strips.
fn settle(take strip: Hull, edit settled: List<Hull>, edit waiting: List<Hull>) {
  claim are_within((old settled + old waiting) + [strip], settled + waiting)

  spec all = (settled + waiting) + [strip]
  var cloud = strip
  loop {
    invariant are_within(all, (settled + waiting) + [cloud])

    gained = take_touching(edit settled, cloud) + take_touching(edit waiting, cloud)
    if gained.is_empty() { break }
    cloud = Hull.around(cloud.corners + gained)
  }

  settled.push(cloud)
}

// Removes those that touch the cloud, and returns their corners. Their bottoms have to be in order.
fn take_touching(edit others: List<Hull>, cloud: Hull) -> List<Spot> {
  claim every other in old others { others.has(other) or is_among(other.corners, result) }

  var corners = List<Spot>(), i = others.size
  while i > 0 and others[i - 1].bottom >= cloud.top {
    i -= 1
    if cloud.touches(others[i]) { corners.extend(others.remove(i).corners) }
  }

  corners
}

// The whole square is on the side's right, even when it's 10 km larger all around.
spec fn clears_square(side: Side, column: Int, row: Int, km: Int) -> Bool {
  opaque
  side.clears(column * km - 10, row * km - 10, (column + 1) * km + 10, (row + 1) * km + 10)
}

// One of the polygons has the whole of the enlarged square inside all its sides.
pub spec fn is_fenced_in(fences: [Polygon], column: Int, row: Int, km: Int) -> Bool {
  opaque
  any fence in fences {
    every side in fence.sides { clears_square(side, column, row, km) }
  }
}
