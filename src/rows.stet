// Rows of numbers, which stay in vector registers inside a `simd fn`.
import masks

// That's three of the widest vectors. With two, a step waits for the one before it, and four don't
// fit in the registers.
pub const lanes = 48

pub type Lane = Int where 0 <= it < lanes

// A bit for each lane.
pub type LaneSet = u64

pub const all_lanes: LaneSet = (1 << lanes) - 1

pub type Row = [F32; lanes]
pub type Words = [u32; lanes]

// A table of this size is read by shuffling registers, and not a lane at a time.
pub const entries = 16

pub type Table = [F32; entries]

// Keep `f` short. A long one isn't unrolled, and its rows then go through memory.
pub inline fn row_of(f: fn(Lane) -> F32) -> Row {
  claim every k in 0..lanes { identical(result[k], f(k)) }

  var row = [F32(0); lanes]
  for k in 0..lanes { row[k] = f(k) }
  row
}

pub inline fn words_of(f: fn(Lane) -> u32) -> Words {
  claim every k in 0..lanes { result[k] == f(k) }

  var words = [u32(0); lanes]
  for k in 0..lanes { words[k] = f(k) }
  words
}

pub inline fn lanes_where(is_in: fn(Lane) -> Bool) -> LaneSet {
  claim every k in 0..64 { has_bit(result, k) == (k < lanes and is_in(k)) }

  u64(masks.bitmask_x32(k => is_in(k))) | (u64(masks.bitmask_x16(k => is_in(32 + k))) << 32)
}

// Every index comes from a search of a table. The mask only says what a shuffle does anyway.
pub inline fn look_up(values: Table, index: u32) -> F32 { values[Int(index & (entries - 1))] }

// Both values are worked out first, so this is a blend and never a branch.
pub inline fn choose(condition: Bool, yes: F32, no: F32) -> F32 {
  if condition { yes } else { no }
}

// These are one instruction each, where `min` and `max` have to allow for NaN.
pub inline fn lesser(a: F32, b: F32) -> F32 { choose(a < b, a, b) }
pub inline fn greater(a: F32, b: F32) -> F32 { choose(a > b, a, b) }
