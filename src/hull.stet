// The smallest convex shape around some spots on the map. It's all in whole numbers, so it's exact.

// Kilometers from the map's northwest corner.
pub data Spot { east: Int, south: Int }

// Sides go clockwise around a shape, so its inside is on their right.
pub data Side { from: Spot, to: Spot }

// The corners go clockwise from the topmost, or the leftmost of those.
pub type Hull {
  pub readonly corners: List<Spot>,
  pub readonly top: Int,
  pub readonly bottom: Int,
  left: Int,
  right: Int,
}

// It's above 0 for a spot on the side's right, and in proportion to how far off that is.
pub fn Side.depth(self, spot: Spot) -> Int {
  (@to.east - @from.east) * (spot.south - @from.south)
    - (@to.south - @from.south) * (spot.east - @from.east)
}

// This orders spots from the top down, and then from left to right.
pub fn Spot.reading_order(self) -> (Int, Int) { (@south, @east) }

// The spots mustn't all be on one line.
pub fn Hull.around(spots: [Spot]) -> Hull {
  var ordered = spots.sorted_by(spot => spot.reading_order())
  ordered.dedup()
  (down, up) = (chain(ordered), chain(ordered.reversed()))
  corners = down[..down.size - 1] + up[..up.size - 1]
  var left = corners[0].east, right = corners[0].east
  for corner in corners {
    (left, right) = (min(left, corner.east), max(right, corner.east))
  }

  Hull { corners, top: down[0].south, bottom: up[0].south, left, right }
}

// Half of a hull, clockwise from the first spot to the last. This is Andrew's monotone chain.
fn chain(spots: [Spot]) -> List<Spot> {
  var corners = List<Spot>()
  for spot in spots {
    while corners is [.., from, to] and Side { from, to }.depth(spot) <= 0 { _ = corners.pop() }
    corners.push(spot)
  }

  corners
}

// The side that leaves the i-th corner.
pub fn Hull.side(self, i: Size) -> Side {
  Side { from: @corners[i], to: @corners[if i + 1 == @corners.size { 0 } else { i + 1 }] }
}

// Whether they have any point in common. Comparing their bounds first only saves time.
pub fn Hull.touches(self, other: Hull) -> Bool {
  max(@left, other.left) <= min(@right, other.right)
    and max(@top, other.top) <= min(@bottom, other.bottom)
    and not @shuts_out(other)
    and not other.shuts_out(self)
}

// If two convex shapes are apart, one of them is wholly beyond a side of the other.
fn Hull.shuts_out(self, other: Hull) -> Bool {
  for i in 0..@corners.size {
    side = @side(i)
    if other.corners.all(corner => side.depth(corner) < 0) { return true }
  }

  false
}
