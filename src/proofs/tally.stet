// Why a tally's shortcuts lose no ash that matters.
part of tally

spec fn is_unfilled(mark: u32, starts: [u32], filled: [u64]) -> Bool {
  cell = mark / 2
  starts.get(cell / cells_per_tile) is some(start)
    and not is_filled(filled, Int(start) + cell % cells_per_tile)
}

// Of the first `count` marks, `wanted` has all that fall in a cell which isn't full.
spec fn Tally.has_sifted(self, deposits: Deposits, wanted: [u32], count: Int) -> Bool {
  0 <= count <= deposits.marks.size and every cell in 0..@cells() {
    @counted(cell) == @cap
      or mass_among(wanted, deposits.mass, cell)
        == mass_among(deposits.marks[..count], deposits.mass, cell)
  }
}

proof fn sifts_in(tally: Tally, deposits: Deposits, wanted: [u32], at: Int) {
  require at < deposits.marks.size, tally.has_sifted(deposits, wanted, at)
  claim tally.has_sifted(deposits, wanted + [deposits.marks[at]], at + 1)
}

proof fn sifts_out(tally: Tally, deposits: Deposits, wanted: [u32], from: Int, to: Int) {
  require from <= to <= deposits.marks.size, tally.has_sifted(deposits, wanted, from)
  require every at in from..to {
    not is_unfilled(deposits.marks[at], tally.starts, tally.filled)
  }

  decreases to - from
  claim tally.has_sifted(deposits, wanted, to)

  if from < to { sifts_out(tally, deposits, wanted, from, to - 1) }
}

spec data Search { tally: Tally, bottom: Int, top: Int, least: Int }

spec fn Search.finds_before(self, column: Int, row: Int, end: Int) -> Bool {
  opaque
  @tally.grid.has_square(column, row) and any level in @bottom..@top {
    @tally.grid.number_of(column, row, level) < end
      and @tally.counted(@tally.grid.number_of(column, row, level)) >= @least
  }
}

// The region is what the cells with numbers below `end` give.
spec fn Search.has_found(self, region: Region, end: Int) -> Bool {
  every column: Int {
    every row: Int {
      region.includes(column, row) == @finds_before(column, row, end)
    }
  }
}

proof fn none_found(search: Search, region: Region) {
  spec first = search.bottom * search.tally.grid.tiles_per_level() * cells_per_tile

  require search.bottom >= 0,
    every column: Int {
      every row: Int { not region.includes(column, row) }
    }

  claim search.has_found(region, first)
}

proof fn all_found(search: Search, region: Region) {
  spec end = max(search.bottom, search.top) * search.tally.grid.tiles_per_level() * cells_per_tile

  require search.bottom >= 0, search.has_found(region, end)

  claim every column: Int {
    every row: Int {
      region.includes(column, row)
        == search.tally.has_enough(column, row, search.bottom, search.top, search.least)
    }
  }
}

// The rest of a tile adds nothing if it's blank, or beyond the map's southern edge.
proof fn passes_tile(search: Search, region: Region, tile: Int, rows: Int) {
  spec grid = search.tally.grid
  spec from = tile * cells_per_tile + rows * tile_side
  spec to = (tile + 1) * cells_per_tile

  require 0 <= tile < search.tally.starts.size,
    0 <= rows <= tile_side,
    search.bottom >= 0,
    search.least > 0
  require rows == tile_side
    or search.tally.starts[tile] == 0
    or tile / grid.tiles_per_side() % grid.tiles_per_side() * tile_side + rows >= grid.side()
  require search.has_found(region, from)

  claim search.has_found(region, to)

  prove every column: Int {
    every row: Int {
      search.finds_before(column, row, from) == search.finds_before(column, row, to)
    }
  }
}

proof fn finds_row(search: Search, before: Region, after: Region, tile: Int, line: Int, bits: u16) {
  spec grid = search.tally.grid
  spec across = grid.tiles_per_side()
  spec first = tile * cells_per_tile + line * tile_side
  spec west = tile % across * tile_side
  spec north = tile / across % across * tile_side

  require 0 <= search.bottom,
    search.bottom * grid.tiles_per_level() <= tile < search.top * grid.tiles_per_level(),
    0 <= line < tile_side
  require search.has_found(before, first), after.side == grid.side()
  require every k in 0..tile_side {
    has_bit(bits, k) == (search.tally.counted(first + k) >= search.least)
  }

  require every x: Int {
    every y: Int {
      after.includes(x, y)
        == (before.includes(x, y) or y == north + line and has_bit(bits, x - west))
    }
  }

  claim search.has_found(after, first + tile_side)

  prove every column: Int {
    every row: Int {
      after.includes(column, row) == search.finds_before(column, row, first + tile_side)
    }
  } by {
    if grid.has_square(column, row) {
      prove every level in search.bottom..search.top {
        if first <= grid.number_of(column, row, level) < first + tile_side {
          row == north + line and grid.number_of(column, row, level) == first + (column - west)
        }
      } by {
        number_says_where(grid, column, row, level)
      }

      if row == north + line and 0 <= column - west < tile_side {
        prove grid.number_of(column, row, tile / across / across) == first + (column - west)
      }
    }
  }
}

pub proof fn has_cell(tally: Tally, column: Int, row: Int, level: Int) {
  require tally.grid.has_square(column, row), 0 <= level < tally.levels
  claim 0 <= tally.grid.number_of(column, row, level) < tally.cells()
}
