import math { tau }
import random
import ./drafting { are_alike }
import ./hull { Spot }

const a_millimeter = 1e-6

fn corners_around(points: [(Int, Int)]) -> List<FromCorner> {
  Polygon.around(Hull.around(points.map(((east, south)) => Spot { east, south }))).corners()
}

fn is_like_the_models(points: [(Int, Int)]) -> Bool {
  are_alike(corners_around(points), drafting.polygon(drafting.wrap(points)), a_millimeter)
}

fn floats(points: [(Int, Int)]) -> List<FromCorner> {
  points.map(((x, y)) => FromCorner { east: F64(x), south: F64(y) })
}

test "a hull of seven corners is left as it is" {
  seven = [(1, 0), (3, 0), (4, 1), (4, 3), (3, 4), (0, 4), (0, 1)]
  expect corners_around(seven) == floats(seven)
}

test "of four sides that add the same area, the earliest is dropped" {
  expect corners_around([(1, 0), (3, 0), (4, 1), (4, 3), (3, 4), (1, 4), (0, 3), (0, 1)])
    == floats([(1, 0), (4, 0), (4, 3), (3, 4), (1, 4), (0, 3), (0, 1)])
}

test "dropping the top makes a new first corner, which needn't be at a whole kilometer" {
  expect corners_around([(2, 0), (3, 0), (5, 2), (5, 3), (3, 5), (2, 5), (0, 3), (0, 2)])
    == [FromCorner { east: 2.5, south: -0.5 }]
      + floats([(5, 2), (5, 3), (3, 5), (2, 5), (0, 3), (0, 2)])
}

test "moving the sides out by the radius of a triangle's inner circle doubles it about that center" {
  spots = [(0, 0), (40, 0), (0, 30)].map(((east, south)) => Spot { east, south })
  moved = Polygon.around(Hull.around(spots)).corners_beyond(10.0)
  expect are_alike(moved, floats([(-10, -10), (70, -10), (-10, 50)]), a_millimeter)
}

test "a side stays, however short, if those beside it are parallel or spread apart" {
  flare = each(0, 1)
  left = Side { from: Spot { east: flare, south: 9 }, to: Spot { east: 0, south: 0 } }
  right = Side { from: Spot { east: 2, south: 0 }, to: Spot { east: 2, south: 9 } }
  expect added_area(left, Side { from: left.to, to: right.from }, right) is none
}

test "areas are compared exactly, however large their parts are" {
  huge = i128.max_value() / 4
  (less, more) = (
    Area { numerator: huge - 1, denominator: huge },
    Area { numerator: huge, denominator: huge + 1 },
  )
  expect less.is_below(more) and not more.is_below(less) and not less.is_below(less)
  expect not Area { numerator: huge, denominator: 1 }.is_below(less)
}

test "a polygon is the slow model's, up to the size of the widest map" (seed: u64) {
  var rng = random.new(seed)
  (width, height) = ([12.0, 300.0, 4500.0][rng.below(3)], [12.0, 300.0, 4500.0][rng.below(3)])
  angles = List.filled_by(rng.below(25), _ => tau * rng.float()) + [0.0, 2.0, 4.0]
  expect is_like_the_models(
    angles.map(
      angle => (
        (width * (1.0 + angle.cos())).to_int_clamped(0, 9000),
        (height * (1.0 + angle.sin())).to_int_clamped(0, 9000),
      )
    )
  )
}

test "so is one around a hull whose symmetry makes many ties" (seed: u64) {
  var rng = random.new(seed)
  eighth = List.filled_by(rng.between(1, 6), _ => (rng.between(1, 20), rng.below(20)))
  quarter = eighth + eighth.map(((x, y)) => (y, x))
  expect is_like_the_models(quarter.flat_map(((x, y)) => [(x, y), (-x, y), (x, -y), (-x, -y)]))
}

test "so is one around a thin sliver, whose long side can't be dropped" (seed: u64) {
  var rng = random.new(seed)
  (slant, flip) = (rng.between(-30, 30), [1, -1][rng.below(2)])
  steps = List.filled_by(rng.below(20), _ => rng.between(-20, 20)) + [-1, 0, 1]
  expect is_like_the_models(steps.map(x => (100 * x, slant * x + flip * x * x)))
}
