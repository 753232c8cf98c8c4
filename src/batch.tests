import random

test "each particle gets a place of its own, among its cohort and by its height" (
  size: u8,
  bits: CohortBits,
  seed: u64,
) {
  var rng = random.new(seed), draws = List<u32>()
  for _ in 0..size { draws.push(u32(rng.below(1 << draw_bits))) }

  places = places_by_height(draws, bits)
  expect places.sorted() == List.filled_by(size, i => u32(i))

  order = List.filled_by(size, i => i).sorted_by(i => places[i])
  expect order.map(i => (i >> bits, draws[i] >> (draw_bits + 2 - bits))).is_sorted()
}
