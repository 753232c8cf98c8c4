import random
import ./model
import ./scenario { Layer }

test "each particle gets a place of its own, among its cohort and by its height" (
  size: u8,
  bits: CohortBits,
  seed: u64,
) {
  var rng = random.new(seed), draws = List<u32>()
  for _ in 0..size { draws.push(u32(rng.below(1 << draw_bits))) }

  places = places_by_height(draws, bits)
  expect places.sorted() == List.filled_by(size, i => u32(i))

  order = List.filled_by(size, i => i).sorted_by(i => places[i])
  expect order.map(i => (i >> bits, draws[i] >> (draw_bits + 2 - bits))).is_sorted()
}

const one_kilogram = Stream {
  release: Release { micrometers: 10.0, mass: 1, particles: 1, duration: 1 },
  course: Course.new([Layer { top: 1000, bearing: 0.0, knots: 0.0 }], 10.0, 1e6),
  height: 1000,
  first_number: 0,
}

// A particle that's short of the far edge belongs to the square that holds it, if the map has that.
fn expect_counted_in_its_square(grid: Grid, x: F32, y: F32, z: F32) {
  var batch = Batch.new(one_kilogram, 0, 1)
  (batch.packets[0].x[0], batch.packets[0].y[0], batch.packets[0].z[0]) = (x, y, z)
  batch.now = 1
  Sighting { fates, air, ground, .. } = batch.sight(grid, with_ground: true)

  (column, row) = (model.strip_at(grid, x), model.strip_at(grid, -y))
  has_stopped = max(x.abs(), y.abs()) >= model.far_edge_for(grid.square_km)
  if has_stopped or min(column, row) < 0 or max(column, row) >= grid.side() {
    expect fates == Fates { off_map: 1 } and air.marks.is_empty() and ground.marks.is_empty()
    return
  }

  mark = 2 * grid.cell(u32(column), u32(row), 0)
  if z > 0.0 {
    expect fates == Fates { airborne: 1 } and air.marks == [mark] and ground.marks.is_empty()
  } else {
    expect fates == Fates { fallen: 1 } and ground.marks == [mark] and air.marks.is_empty()
  }
}

test "ash on or beside an edge is counted in its own square, for every size of square" {
  (z, (east, north)) = (each(F32(0.0), 100.0), each((1, 0), (-1, 0), (0, 1), (0, -1)))
  for square_km in 1..=1000 {
    widest = min(3000, 500 * square_km)
    for radius in [1, widest - square_km, widest] {
      grid = Grid.covering(radius, square_km)
      for meters in [grid.edge().nextafter(0.0), grid.edge(), grid.edge().nextafter(1e9)] {
        expect_counted_in_its_square(grid, F32(east) * meters, F32(north) * meters, z)
      }
    }
  }
}
