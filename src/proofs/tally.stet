// Why a tally's shortcuts lose no ash that matters.
part of tally

spec fn is_unfilled(mark: u32, starts: [u32], filled: [u64]) -> Bool {
  cell = mark / 2
  starts.get(cell / cells_per_tile) is some(start)
    and not is_filled(filled, Int(start) + cell % cells_per_tile)
}

proof fn shifts_in(found: u64, word: u64, bit: Int) {
  require 0 <= bit < 64
  claim every k in 0..64 { has_bit(found <<% 1, k) == has_bit(found, k - 1) }
  claim every k in 0..64 {
    has_bit((found <<% 1) | (~(word >> bit) & 1), k)
      == if k == 0 { not has_bit(word, bit) } else { has_bit(found, k - 1) }
  }
}

proof fn sets_one(word: u64, bit: Int, k: Int) {
  require 0 <= bit < 64, 0 <= k < 64
  claim has_bit(word | (u64(1) << bit), k) == (has_bit(word, k) or k == bit)
}

// Of the first `count` marks, `wanted` has all that fall in a cell which isn't full.
spec fn Tally.has_sifted(self, deposits: Deposits, wanted: [u32], count: Int) -> Bool {
  0 <= count <= deposits.marks.size and every cell in 0..@cells() {
    @counted(cell) == @cap
      or mass_among(wanted, deposits.mass, cell)
        == mass_among(deposits.marks[..count], deposits.mass, cell)
  }
}

proof fn sifts_in(tally: Tally, deposits: Deposits, wanted: [u32], at: Int) {
  require at < deposits.marks.size, tally.has_sifted(deposits, wanted, at)
  claim tally.has_sifted(deposits, wanted + [deposits.marks[at]], at + 1)
}

proof fn sifts_out(tally: Tally, deposits: Deposits, wanted: [u32], from: Int, to: Int) {
  require from <= to <= deposits.marks.size, tally.has_sifted(deposits, wanted, from)
  require every at in from..to {
    not is_unfilled(deposits.marks[at], tally.starts, tally.filled)
  }

  decreases to - from
  claim tally.has_sifted(deposits, wanted, to)

  if from < to {
    sifts_out(tally, deposits, wanted, from, to - 1)
    cell = deposits.marks[to - 1] / 2
    prove cell >= tally.cells() or tally.counted(cell) == tally.cap
  }
}

spec data Search { tally: Tally, bottom: Int, top: Int, least: Int }

spec fn Search.finds_before(self, column: Int, row: Int, end: Int) -> Bool {
  opaque
  @tally.grid.has_square(column, row) and any level in @bottom..@top {
    @tally.grid.number_of(column, row, level) < end
      and @tally.counted(@tally.grid.number_of(column, row, level)) >= @least
  }
}

// The region is what the cells with numbers below `end` give.
spec fn Search.has_found(self, region: Region, end: Int) -> Bool {
  every column: Int {
    every row: Int {
      region.includes(column, row) == @finds_before(column, row, end)
    }
  }
}

proof fn in_levels(search: Search, column: Int, row: Int) {
  spec grid = search.tally.grid

  require grid.has_square(column, row), search.bottom >= 0

  claim every level in search.bottom..search.top {
    search.bottom * grid.tiles_per_level() * cells_per_tile
      <= grid.number_of(column, row, level)
      < search.top * grid.tiles_per_level() * cells_per_tile
  } by {
    number_says_where(grid, column, row, level)
    prove search.bottom * grid.tiles_per_level() <= level * grid.tiles_per_level()
    prove (level + 1) * grid.tiles_per_level() <= search.top * grid.tiles_per_level()
  }
}

proof fn none_found(search: Search, region: Region) {
  spec first = search.bottom * search.tally.grid.tiles_per_level() * cells_per_tile

  require search.bottom >= 0,
    every column: Int {
      every row: Int { not region.includes(column, row) }
    }

  claim search.has_found(region, first)

  prove every column: Int {
    every row: Int { not search.finds_before(column, row, first) }
  } by {
    unfold search.finds_before(column, row, first)
    if search.tally.grid.has_square(column, row) { in_levels(search, column, row) }
  }
}

proof fn all_found(search: Search, region: Region) {
  spec end = max(search.bottom, search.top) * search.tally.grid.tiles_per_level() * cells_per_tile

  require search.bottom >= 0, search.has_found(region, end)

  claim every column: Int {
    every row: Int {
      region.includes(column, row)
        == search.tally.has_enough(column, row, search.bottom, search.top, search.least)
    }
  } by {
    unfold search.finds_before(column, row, end)
    if search.tally.grid.has_square(column, row) { in_levels(search, column, row) }
  }
}

// The rest of a tile adds nothing if it's blank, or beyond the map's southern edge.
proof fn passes_tile(search: Search, region: Region, tile: Int, rows: Int) {
  spec grid = search.tally.grid
  spec from = tile * cells_per_tile + rows * tile_side
  spec to = (tile + 1) * cells_per_tile

  require 0 <= tile < search.tally.starts.size,
    0 <= rows <= tile_side,
    search.bottom >= 0,
    search.least > 0
  require rows == tile_side
    or search.tally.starts[tile] == 0
    or tile / grid.tiles_per_side() % grid.tiles_per_side() * tile_side + rows >= grid.side()
  require search.has_found(region, from)

  claim search.has_found(region, to)

  prove every column: Int {
    every row: Int {
      search.finds_before(column, row, from) == search.finds_before(column, row, to)
    }
  } by {
    unfold search.finds_before(column, row, from)
    unfold search.finds_before(column, row, to)
    if grid.has_square(column, row) {
      prove every level in search.bottom..search.top {
        if from <= grid.number_of(column, row, level) < to {
          search.tally.counted(grid.number_of(column, row, level)) == 0
        }
      } by {
        number_says_where(grid, column, row, level)
      }
    }
  }
}

proof fn finds_row(search: Search, before: Region, after: Region, tile: Int, line: Int, bits: u16) {
  spec grid = search.tally.grid
  spec across = grid.tiles_per_side()
  spec first = tile * cells_per_tile + line * tile_side
  spec west = tile % across * tile_side
  spec north = tile / across % across * tile_side

  require 0 <= search.bottom,
    search.bottom * grid.tiles_per_level() <= tile < search.top * grid.tiles_per_level(),
    0 <= line < tile_side
  require search.has_found(before, first), after.side == grid.side()
  require every k in 0..tile_side {
    has_bit(bits, k) == (search.tally.counted(first + k) >= search.least)
  }

  require every x: Int {
    every y: Int {
      after.includes(x, y)
        == (before.includes(x, y) or y == north + line and has_bit(bits, x - west))
    }
  }

  claim search.has_found(after, first + tile_side)

  prove every column: Int {
    every row: Int {
      after.includes(column, row) == search.finds_before(column, row, first + tile_side)
    }
  } by {
    unfold search.finds_before(column, row, first)
    unfold search.finds_before(column, row, first + tile_side)
    on_map(after, column, row)
    prove if has_bit(bits, column - west) { 0 <= column - west < tile_side }
    if grid.has_square(column, row) {
      prove every level in search.bottom..search.top {
        if first <= grid.number_of(column, row, level) < first + tile_side {
          row == north + line and grid.number_of(column, row, level) == first + (column - west)
        }
      } by {
        number_says_where(grid, column, row, level)
      }

      if row == north + line and 0 <= column - west < tile_side {
        tile_is_numbered(grid, search.bottom, search.top, tile)
        prove grid.number_of(column, row, tile / across / across) == first + (column - west)
      }
    }
  }
}

proof fn tile_is_numbered(grid: Grid, bottom: Int, top: Int, tile: Int) {
  spec across = grid.tiles_per_side()

  require 0 <= bottom, bottom * grid.tiles_per_level() <= tile < top * grid.tiles_per_level()

  claim bottom <= tile / across / across < top
  claim tile == (tile / across / across * across + tile / across % across) * across + tile % across

  prove bottom * across <= tile / across < top * across
}

pub proof fn has_cell(tally: Tally, column: Int, row: Int, level: Int) {
  require tally.grid.has_square(column, row), 0 <= level < tally.levels
  claim 0 <= tally.grid.number_of(column, row, level) < tally.cells()

  in_levels(Search { tally, bottom: 0, top: tally.levels, least: 1 }, column, row)
}
