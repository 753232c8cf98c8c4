// The random nudges. A particle's noise in a minute is `mix(key ^ mix(minute))`, so it's repeatable
// however the work is divided, and that one hash has enough bits for all three axes.
import ./units { Minute }

// The nudges are uniform, and these are their limits in meters. Each is sqrt(6 K t) for a step of t
// seconds, with an eddy diffusivity K of 10,000 m^2/s on the level and 1 m^2/s up and down.
//
// They're whole numbers of at most 13 bits, so a draw times one of them is exact in an F32, and a
// fused multiply-add gives the same answer as a product and a sum.
pub const level_nudge: F32 = 1897.0
pub const vertical_nudge: F32 = 19.0

// Scrambles a number's bits, and never gives two numbers the same result. It's Wellons's lowbias32.
pub inline fn mix(n: u32) -> u32 { fold(stir(fold(n))) }

pub inline fn fold(n: u32) -> u32 { n ^ (n >> 16) }

inline fn stir(n: u32) -> u32 {
  product = n *% 0x7feb_352d
  (product ^ (product >> 15)) *% 0x846c_a68b
}

// A minute's part of the hash.
pub fn salt(minute: Minute) -> u32 { fold(mix(u32(minute))) }

pub fn salts(last: Minute) -> List<u32> { List.filled_by(last + 1, minute => salt(minute)) }

// The noise before its last fold. `fold(a ^ b)` is `fold(a) ^ fold(b)`, so the first one has been
// done ahead of time, to the key and to the salt.
pub inline fn hash_of(folded_key: u32, salt: u32) -> u32 { stir(folded_key ^ salt) }

// These three add a nudge to a drift, each from its own bits of the noise. This one's draw is the
// lowest eleven, moved to the top. Flipping their first bit and setting the next one below them
// centers it on 0.
pub inline fn nudged_east(drift: F32, hash: u32) -> F32 {
  F32(i32.wrap((fold(hash) <<% 21) ^ 0x8010_0000)).mul_add(level_nudge / F32(1 << 31), drift)
}

// The next eleven bits are left where they are, as the whole part of a float from 4096 up.
pub inline fn nudged_north(drift: F32, hash: u32) -> F32 {
  draw = F32.from_bits((fold(hash) & (2047 << 11)) | 0x4580_0000) - (4096.0 + 1023.5)
  draw.mul_add(level_nudge / 1024.0, drift)
}

// The top ten bits are the same before the last fold as after it.
pub inline fn nudged_up(drift: F32, hash: u32) -> F32 {
  F32(i32.wrap((hash & 0xffc0_0000) ^ 0x8020_0000)).mul_add(vertical_nudge / F32(1 << 31), drift)
}

// A nudge falls a little short of its limit, which leaves room for rounding.
pub proof fn level_nudges_are_small(drift: F32, hash: u32) {
  require drift.abs() <= 20_000.0
  claim F64(nudged_east(drift, hash)).abs() <= F64(drift).abs() + 1896.1
  claim F64(nudged_north(drift, hash)).abs() <= F64(drift).abs() + 1896.1

  draw = i32.wrap((fold(hash) <<% 21) ^ 0x8010_0000)
  prove -0x7ff0_0000 <= draw <= 0x7ff0_0000
  prove 4096.0 <= F32.from_bits((fold(hash) & (2047 << 11)) | 0x4580_0000) <= 6143.0
}

pub proof fn vertical_nudge_is_small(drift: F32, hash: u32) {
  require -1e6 <= drift <= 0.0
  claim F64(drift) * 1.000_000_5 - 18.982 <= F64(nudged_up(drift, hash)) <= 18.982

  draw = i32.wrap((hash & 0xffc0_0000) ^ 0x8020_0000)
  prove -0x7fe0_0000 <= draw <= 0x7fe0_0000
}
