import random
import ./geometry { region_from }

test "a region has the squares where some cell's deposits add up to enough" (seed: u64) {
  var rng = random.new(seed)
  grid = Grid { reach: rng.below(18), square_km: 10 }
  cap = [1, 65_535, 65_536, 1 << 40][rng.below(4)]
  var tally = Tally.new(grid, 3, cap), totals = List.filled(grid.squares(), [0; 5])
  for _ in 0..4 {
    var deposits = Deposits { mass: [0, cap / 3, cap / 2, cap - 1, 1 << 50][rng.below(5)] }
    for _ in 0..rng.below(60) {
      (column, row) = (rng.below(grid.side()), rng.below(grid.side()))
      (level, extra) = (rng.below(5), rng.below(2))
      for _ in 0..rng.between(1, 3) {
        deposits.marks.push(2 * grid.cell(u32(column), u32(row), u32(level)) + u32(extra))
        totals[row * grid.side() + column][level] += deposits.mass + extra
      }
    }

    tally.add(deposits)
  }

  for least in [1, cap / 2 + 1, cap] {
    for (bottom, top) in [(0, 3), (1, 2)] {
      squares = totals.map(cells => cells[bottom..top].any(mass => mass >= least))
      expect tally.region(bottom, top, least) == region_from(grid.side(), squares)
    }
  }
}
