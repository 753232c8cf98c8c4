// Why adding to a region, and growing it, set just the right bits.
part of outline

proof fn place_splits(across: Int, rows: Int, row: Int, index: Int) {
  require 0 <= index < across, 0 <= row < rows
  claim 0 <= row * across + index < rows * across
  claim (row * across + index) % across == index, (row * across + index) / across == row
}

proof fn after_adding(before: [u64], after: [u64], side: Int, column: Int, row: Int, bits: u64) {
  spec at = row * (side / 64 + 1) + column / 64

  require 0 <= row < side, 0 <= column, 0 <= at < before.size
  require 64 - bits.leading_zeros() <= min(side - column, 64 - column % 64)
  require after == before.with_item_at(at, before[at] | (bits <<% (column % 64)))

  claim every x: Int {
    every y: Int {
      bit_in(after, side, x, y)
        == (bit_in(before, side, x, y) or y == row and has_bit(bits, x - column))
    }
  }

  claim every x: Int {
    if has_bit(bits, x - column) { x < side }
  }
}

pub proof fn on_map(region: Region, column: Int, row: Int) {
  claim if region.includes(column, row) { 0 <= column < region.side and 0 <= row < region.side }
}

proof fn word_has_square(region: Region, at: Int) {
  spec across = region.side / 64 + 1

  require 0 <= at < region.words.size, region.words[at] != 0

  claim region.includes(64 * (at % across) + masks.first_set_bit(region.words[at]), at / across)
}

spec fn three_rows(region: Region, index: Int, row: Int) -> u64 {
  Region { words, side } = region
  word_in(words, side, index, row)
    | word_in(words, side, index, row - 1)
    | word_in(words, side, index, row - 2)
}

spec fn widened(here: u64, west: u64) -> u64 {
  here | (here <<% 1) | (here <<% 2) | (west >> 63) | (west >> 62)
}

spec fn grown_word_of(region: Region, index: Int, row: Int) -> u64 {
  widened(three_rows(region, index, row), three_rows(region, index - 1, row))
}

proof fn widened_bit(here: u64, west: u64, k: Int) {
  require 0 <= k < 64
  claim has_bit(widened(here, west), k)
    == (has_bit(here, k)
      or has_bit(here, k - 1)
      or has_bit(here, k - 2)
      or has_bit(west, k + 63)
      or has_bit(west, k + 62))
}

proof fn either_bit(a: u64, b: u64, c: u64, k: Int) {
  claim has_bit(a | b | c, k) == (has_bit(a, k) or has_bit(b, k) or has_bit(c, k))
}

proof fn three_rows_bit(region: Region, column: Int, row: Int) {
  claim has_bit(three_rows(region, column.floor_div(64), row), column.floor_mod(64))
    == is_near_in_column(region, column, row - 1)

  Region { words, side } = region
  index = column.floor_div(64)
  either_bit(
    word_in(words, side, index, row),
    word_in(words, side, index, row - 1),
    word_in(words, side, index, row - 2),
    column.floor_mod(64),
  )
}

proof fn grown_bit(region: Region, words: [u64], x: Int, y: Int) {
  spec side = region.side + 2
  spec across = side / 64 + 1

  require words.size == side * across
  require every at in 0..words.size { words[at] == grown_word_of(region, at % across, at / across) }

  claim bit_in(words, side, x, y) == region.is_near(x - 1, y - 1)
  claim if bit_in(words, side, x, y) { x < side }

  prove every column in x - 2..=x {
    every row in y - 2..=y {
      if region.includes(column, row) { 0 <= column < region.side and 0 <= row < region.side }
    }
  }

  if 0 <= x and x / 64 < across and 0 <= y < side {
    place_splits(across, side, y, x / 64)
    widened_bit(three_rows(region, x / 64, y), three_rows(region, x / 64 - 1, y), x % 64)
    three_rows_bit(region, x, y)
    three_rows_bit(region, x - 1, y)
    three_rows_bit(region, x - 2, y)
  }
}
