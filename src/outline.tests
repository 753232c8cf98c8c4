import random
import ./geometry { region_from, surrounds_square }

fn region_of(side: Size, bits: Int) -> Region {
  region_from(side, List.filled_by(side * side, i => (bits >> i) & 1 == 1))
}

fn Region.is_within_one_of(self, column: Int, row: Int) -> Bool {
  [-1, 0, 1].any(east => [-1, 0, 1].any(south => @has(column + east, row + south)))
}

fn expect_right_outlines(region: Region) {
  (traced, enclosed) = (region.trace(), region.enclose())
  for row in -2..region.side + 2 {
    for column in -2..region.side + 2 {
      if region.has(column, row) { expect surrounds_square(enclosed, column, row) }

      (east, south) = (F64(2 * column + 1), F64(2 * row + 1))
      expect geometry.surrounds(enclosed, east, south) == region.is_within_one_of(column, row)
      expect geometry.surrounds(traced, east, south) == region.has(column, row)
    }
  }
}

test "every square is wholly inside and nothing far away is, for all regions of a 3 by 3 map" {
  for bits in 0..1 << 9 { expect_right_outlines(region_of(3, bits)) }
}

test "the same holds for larger regions, from sparse to solid" (seed: u64) {
  var rng = random.new(seed), squares = List<Bool>()
  (side, density) = (rng.between(1, 16), rng.float().powi(3))
  for _ in 0..side * side { squares.push(rng.float() < density) }
  expect_right_outlines(region_from(side, squares))
}

test "a shape has the same outlines where it crosses from one word of a row to the next" (
  bits: u16,
) {
  small = region_of(3, bits)
  for offset in 58..66 {
    var large = Region.new(offset + 3)
    for square in 0..9 {
      if small.has(square % 3, square / 3) { large.add(offset + square % 3, offset + square / 3) }
    }

    expect large.count() == (bits % 512).count_ones()
    expect large.trace() == moved(small.trace(), offset)
    expect large.enclose() == moved(small.enclose(), offset)
  }
}

fn moved(rings: [Ring], squares: Int) -> List<Ring> {
  rings.map(ring => ring.map(at => Point {
    east: at.east + 2 * squares,
    south: at.south + 2 * squares,
  }))
}

test "one square gets an octagon, which tracing alone wouldn't give it" {
  expect region_of(1, 1).enclose().map(ring => ring.size) == [8]
  expect not surrounds_square(region_of(1, 1).trace(), 0, 0)
}

test "clear air in the middle of a cloud is a hole" {
  squares = List.filled_by(25, i => i / 5 is 0 | 4 or i % 5 is 0 | 4)
  rings = region_from(5, squares).enclose()
  expect rings.size == 2 and not geometry.surrounds(rings, 5.0, 5.0)
}

expect region_of(3, 0).enclose() == []
