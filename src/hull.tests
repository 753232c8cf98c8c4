import random { Rng }
import ./drafting

fn hull_of(points: [(Int, Int)]) -> Hull {
  Hull.around(points.map(((east, south)) => Spot { east, south }))
}

fn Hull.points(self) -> List<(Int, Int)> { @corners.map(corner => (corner.east, corner.south)) }

// They're close together, so that many are in line or alike, but the last three never are.
fn any_points(edit rng: Rng) -> List<(Int, Int)> {
  (x, y) = (rng.below(9), rng.below(9))
  List.filled_by(rng.below(14), _ => (x + rng.between(-4, 4), y + rng.between(-4, 4)))
    + [(x, y), (x + 1, y), (x, y + 1)]
}

test "a hull goes clockwise from the left end of its top, with no corner along a side" {
  expect hull_of([(0, 2), (4, 0), (3, 0), (2, 0), (1, 1), (4, 4), (3, 2), (4, 4), (4, 1)]).points()
    == [(2, 0), (4, 0), (4, 4), (0, 2)]
}

test "a hull is what a string makes around the spots" (seed: u64) {
  var rng = random.new(seed)
  points = any_points(edit rng)
  expect hull_of(points).points() == drafting.wrap(points)
}

test "hulls touch at a single point, and where they cross with no corner inside" {
  wedge = hull_of([(0, 0), (8, 0), (0, 8)])
  expect wedge.touches(hull_of([(4, 4), (9, 4), (4, 9)]))
  expect wedge.touches(hull_of([(8, 0), (9, 0), (9, 1)]))
  expect wedge.touches(hull_of([(2, -5), (3, -5), (2, 20)]))
  expect not wedge.touches(hull_of([(5, 4), (9, 4), (5, 9)]))
}

test "hulls touch just when they share a point" (seed: u64) {
  var rng = random.new(seed)
  for _ in 0..20 {
    (one, other) = (any_points(edit rng), any_points(edit rng))
    expect hull_of(one).touches(hull_of(other)) == drafting.share_a_point(one, other)
  }
}
