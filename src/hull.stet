// The smallest convex shape around some spots on the map. It's all in whole numbers, so it's exact.
part proofs/hull

// Kilometers from the map's northwest corner.
pub data Spot { east: Int, south: Int }

// Sides go clockwise around a shape, so its inside is on their right.
pub data Side { from: Spot, to: Spot }

// The corners go clockwise from the topmost, or the leftmost of those.
pub type Hull {
  pub readonly corners: List<Spot>,
  pub readonly top: Int,
  pub readonly bottom: Int,
  left: Int,
  right: Int,
}
  claim @corners.size >= 3, is_convex(@corners)

// It's above 0 for a spot on the side's right, and in proportion to how far off that is.
pub fn Side.depth(self, spot: Spot) -> Int {
  claim result == depth_of(self, spot)

  (@to.east - @from.east) * (spot.south - @from.south)
    - (@to.south - @from.south) * (spot.east - @from.east)
}

// This orders spots from the top down, and then from left to right.
pub fn Spot.reading_order(self) -> (Int, Int) { (@south, @east) }

// The spots mustn't all be on one line.
pub fn Hull.around(spots: [Spot]) -> Hull {
  claim takes_in(result.corners, spots)

  var ordered = spots.sorted_by(spot => spot.reading_order())
  ordered.dedup()
  (down, up) = (chain(ordered, proof_only(true)), chain(ordered.reversed(), proof_only(false)))
  if down.size + up.size < 5 { panic("the spots are all on one line") }
  proof chains_close(down, up, ordered)
  corners = down[..down.size - 1] + up[..up.size - 1]
  var left = corners[0].east, right = corners[0].east
  for corner in corners {
    (left, right) = (min(left, corner.east), max(right, corner.east))
  }

  Hull { corners, top: down[0].south, bottom: up[0].south, left, right }
}

// Half of a hull, clockwise from the first spot to the last. This is Andrew's monotone chain.
fn chain(spots: [Spot], is_down: ProofOnly<Bool>) -> List<Spot> {
  proved require are_in_order(spots, is_down)
  claim is_chain_of(result, spots, is_down)

  var corners = List<Spot>()
  for at, spot in spots {
    invariant is_chain_of(corners, spots[..at], is_down)

    while corners is [.., from, to] and Side { from, to }.depth(spot) <= 0 {
      // The spots beyond the last corner are on the right of a line from there to this one.
      invariant is_ready_for(corners, spots[..at], spot, is_down)

      proof after_popping(corners, spots[..at], spot, is_down)
      _ = corners.pop()
    }

    proof after_pushing(corners, spots[..at], spot, is_down)
    corners.push(spot)
  }

  corners
}

// The side that leaves the i-th corner.
pub fn Hull.side(self, i: Size) -> Side {
  claim result.bounds(@corners)

  Side { from: @corners[i], to: @corners[if i + 1 == @corners.size { 0 } else { i + 1 }] }
}

// Whether they have any point in common. Comparing their bounds first only saves time.
pub fn Hull.touches(self, other: Hull) -> Bool {
  max(@left, other.left) <= min(@right, other.right)
    and max(@top, other.top) <= min(@bottom, other.bottom)
    and not @shuts_out(other)
    and not other.shuts_out(self)
}

// If two convex shapes are apart, one of them is wholly beyond a side of the other.
fn Hull.shuts_out(self, other: Hull) -> Bool {
  for i in 0..@corners.size {
    side = @side(i)
    if other.corners.all(corner => side.depth(corner) < 0) { return true }
  }

  false
}

spec fn depth_at(side: Side, east: Int, south: Int) -> Int {
  (side.to.east - side.from.east) * (south - side.from.south)
    - (side.to.south - side.from.south) * (east - side.from.east)
}

spec fn depth_of(side: Side, spot: Spot) -> Int { depth_at(side, spot.east, spot.south) }

// The spot is on the side's right, or on its line.
pub spec fn Side.admits(self, spot: Spot) -> Bool {
  opaque
  depth_of(self, spot) >= 0
}

// The same for all four corners of a rectangle.
pub spec fn Side.clears(self, left: Int, top: Int, right: Int, bottom: Int) -> Bool {
  opaque
  min(depth_at(self, left, top), depth_at(self, right, top)) >= 0
    and min(depth_at(self, left, bottom), depth_at(self, right, bottom)) >= 0
}

pub spec fn Side.bounds(self, spots: [Spot]) -> Bool {
  every spot in spots { @admits(spot) }
}

// No line has the corners on one side and any of the spots on the other.
pub spec fn takes_in(corners: [Spot], spots: [Spot]) -> Bool {
  every side: Side {
    if side.bounds(corners) { side.bounds(spots) }
  }
}

spec fn side_of(corners: [Spot], i: Int) -> Side {
  require 0 <= i < corners.size

  Side { from: corners[i], to: corners[if i + 1 == corners.size { 0 } else { i + 1 }] }
}

spec fn is_convex(corners: [Spot]) -> Bool {
  every i in 0..corners.size { side_of(corners, i).bounds(corners) }
}
