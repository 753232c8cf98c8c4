// Gathers a band's squares into the advisory's separate clouds, and finds the hull of each.
import ./grid { SquareKm }
import ./hull { Hull, Spot }
import ./outline { Region }

// How far each of a square's sides is moved out.
const margin_km = 10

// No two of the hulls touch, and they're in the reading order of their first corners. A hull only
// grows when it's joined to another, so the order of joining makes no difference to the result.
pub fn hulls(region: Region, square_km: SquareKm) -> List<Hull> {
  // These are all apart. Each reaches the row that it was added in, so their bottoms are in order.
  var settled = List<Hull>()
  for row in 0..region.side {
    var waiting = strips(region, row, square_km)
    while waiting.pop() is some(strip) { settle(strip, edit settled, edit waiting) }
  }

  settled.sorted_by(cloud => cloud.corners[0].reading_order())
}

// The hull of each unbroken run of squares in a row.
fn strips(region: Region, row: Int, square_km: SquareKm) -> List<Hull> {
  var found = List<Hull>(), first = 0
  for column in 0..region.side + 1 {
    if region.has(column, row) { continue }
    if first < column { found.push(enlarged(first, column, row, square_km)) }
    first = column + 1
  }

  found
}

// The hull of a row's squares from `first` up to but not including `end`.
fn enlarged(first: Int, end: Int, row: Int, square_km: SquareKm) -> Hull {
  (left, right) = (first * square_km - margin_km, end * square_km + margin_km)
  (top, bottom) = (row * square_km - margin_km, (row + 1) * square_km + margin_km)
  Hull.around([
    Spot { east: left, south: top },
    Spot { east: right, south: top },
    Spot { east: left, south: bottom },
    Spot { east: right, south: bottom },
  ])
}

// Grows a cloud until it touches no other. It takes in the waiting ones too, so that a large cloud
// is compared with the specks beside it a few times for each row, and not for each of its strips.
fn settle(take strip: Hull, edit settled: List<Hull>, edit waiting: List<Hull>) {
  var cloud = strip
  loop {
    gained = take_touching(edit settled, cloud) + take_touching(edit waiting, cloud)
    if gained.is_empty() { break }
    cloud = Hull.around(cloud.corners + gained)
  }

  settled.push(cloud)
}

// Removes those that touch the cloud, and returns their corners. Their bottoms have to be in order.
fn take_touching(edit others: List<Hull>, cloud: Hull) -> List<Spot> {
  var corners = List<Spot>(), i = others.size
  while i > 0 and others[i - 1].bottom >= cloud.top {
    i -= 1
    if cloud.touches(others[i]) { corners.extend(others.remove(i).corners) }
  }

  corners
}
