// Why a tally's shortcuts lose no ash that matters.
part of tally

spec fn is_unfilled(mark: u32, starts: [u32], filled: [u64]) -> Bool {
  cell = mark / 2
  starts.get(cell / cells_per_tile) is some(start)
    and not is_filled(filled, Int(start) + cell % cells_per_tile)
}

proof fn shifts_in(found: u64, word: u64, bit: Int) {
  require 0 <= bit < 64
  claim every k in 0..64 { has_bit(found <<% 1, k) == has_bit(found, k - 1) }
  claim every k in 0..64 {
    has_bit((found <<% 1) | (~(word >> bit) & 1), k)
      == if k == 0 { not has_bit(word, bit) } else { has_bit(found, k - 1) }
  }
}

proof fn sets_one(word: u64, bit: Int, k: Int) {
  require 0 <= bit < 64, 0 <= k < 64
  claim has_bit(word | (u64(1) << bit), k) == (has_bit(word, k) or k == bit)
}

// Of the first `count` marks, `wanted` has all that fall in a cell which isn't full.
spec fn Tally.has_sifted(self, deposits: Deposits, wanted: [u32], count: Int) -> Bool {
  0 <= count <= deposits.marks.size and every cell in 0..@cells() {
    @counted(cell) == @cap
      or mass_among(wanted, deposits.mass, cell)
        == mass_among(deposits.marks[..count], deposits.mass, cell)
  }
}

proof fn sifts_in(tally: Tally, deposits: Deposits, wanted: [u32], at: Int) {
  require at < deposits.marks.size, tally.has_sifted(deposits, wanted, at)
  claim tally.has_sifted(deposits, wanted + [deposits.marks[at]], at + 1)
}

proof fn sifts_out(tally: Tally, deposits: Deposits, wanted: [u32], from: Int, to: Int) {
  require from <= to <= deposits.marks.size, tally.has_sifted(deposits, wanted, from)
  require every at in from..to {
    not is_unfilled(deposits.marks[at], tally.starts, tally.filled)
  }

  decreases to - from
  claim tally.has_sifted(deposits, wanted, to)

  if from < to {
    sifts_out(tally, deposits, wanted, from, to - 1)
    cell = deposits.marks[to - 1] / 2
    prove cell >= tally.cells() or tally.counted(cell) == tally.cap
  }
}
