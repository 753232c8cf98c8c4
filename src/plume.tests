import ./grid { cells_per_tile }
import ./model
import ./scenario
import ./units { Kilograms, max_kilograms }

// Its coarse grains fall close by, and its fine ones leave a small map within a few hours.
const mixed = """
  height 9 km
  duration 2 h
  mass 1000.003 t
  grain 10 um 33.3 %
  grain 1000 um 66.7 %
  wind below 4 km from 0 at 10 kt
  wind below 9 km from 270 at 40 kt
  """

const small_map = Grid { reach: 10, square_km: 10 }
const cells_per_level = small_map.tiles_per_level() * cells_per_tile

type SomeParticles = Int where 1 <= it <= 300
type Wait = Int where 0 <= it <= 200

// These count every kilogram, and their batches are small so that there are many.
fn censuses_at(
  text: Str,
  times: [Minute],
  particles: Particles,
  seed: u64 = 0,
  batch_size: Particles = 100,
  grid: Grid = small_map,
) -> List<Census> {
  plume = Plume.new(scenario.parse(text), grid, particles, seed, batch_size)
  air = Tally.new(grid, cells_per_square, max_kilograms)
  var all = List<Census>()
  plume.carry(
    times,
    air,
    Tally.new(grid, 1, max_kilograms),
    air.most_bytes(),
    (_, censuses) => all.extend(censuses),
  )
  all
}

fn census_at(text: Str, time: Minute, particles: Particles, seed: u64 = 0) -> Census {
  censuses_at(text, [time], particles, seed)[0]
}

// How a tally is laid out depends on the order in which ash reached it, so this leaves that out.
fn contents(census: Census) -> (Fates, List<Kilograms>, List<Kilograms>) {
  (census.fates, masses(census.air), masses(census.ground))
}

fn masses(tally: Tally) -> List<Kilograms> {
  List.filled_by(tally.levels * cells_per_level, cell => tally.mass_in(cell))
}

expect census_at(mixed, 0, 100).fates == Fates { airborne: 0, fallen: 0, off_map: 0 }

test "the ledger balances, and what has fallen never comes back" (
  particles: SomeParticles,
  waits: [Wait; 4],
  seed: u64,
) {
  plume = Plume.new(scenario.parse(mixed), small_map, particles, seed)
  var now = 0, before = census_at(mixed, 0, particles, seed)
  for wait in waits {
    now += wait
    after = census_at(mixed, now, particles, seed)
    Ledger { released, airborne, fallen, off_map } = plume.ledger(after)
    expect released == airborne + fallen + off_map
    expect now < 120 or released == 1_000_003

    var on_ground = 0
    for cell in 0..cells_per_level {
      expect after.ground.mass_in(cell) >= before.ground.mass_in(cell)
      on_ground += after.ground.mass_in(cell)
    }

    expect on_ground == fallen
    before = after
  }
}

test "stopping to look on the way changes nothing, and nor does the size of a batch" (
  stop: Wait,
  particles: SomeParticles,
  batch_size: SomeParticles,
  seed: u64,
) {
  expect contents(censuses_at(mixed, [stop, 200], particles, seed, batch_size + 15)[1])
    == contents(census_at(mixed, 200, particles, seed))
}

test "it makes no difference how the cores take turns with the batches" {
  alone = censuses_at(mixed, [30, 150], 400, batch_size: 400).map(census => contents(census))
  simulate(only: [], () => {
    expect censuses_at(mixed, [30, 150], 400, batch_size: 20).map(census => contents(census))
      == alone
  })
}

expect contents(census_at(mixed, 60, 100, seed: 1)) != contents(census_at(mixed, 60, 100, seed: 2))

test "the times are one leg unless their censuses could outweigh the particles" {
  grid = Grid.covering(3000, 10)
  (plume, air) =
    (Plume.new(scenario.parse(mixed), grid, 20_000_000, 0), Tally.new(grid, 11, 30_481))
  expect [1, 16, 50, 70, 3000].map(times => plume.times_per_leg(times, air.most_bytes()))
    == [1, 16, 50, 10, 10]
}

test "in the end, coarse ash has fallen and fine ash has gone" {
  fates = census_at(mixed, 24 * 60, 3000).fates
  expect fates.airborne == 0
  expect F64(fates.fallen).is_near(667_000.0, 2000.0)
}

test "the cells hold just the airborne ash, so fallen ash is in no band" {
  counted = census_at(mixed, 110, 500)
  Census { fates, air, .. } = counted
  expect fates.fallen > 0 and fates.off_map > 0
  expect masses(air).sum() == fates.airborne
}

test "each layer's ash goes its own way" {
  air = census_at(mixed.replace("1000 um", "1 um"), 60, 3000).air
  for level in 0..cells_per_square {
    region = air.region(level, level + 1, 1)
    for square in 0..small_map.squares() {
      if not region.has(square % 21, square / 21) { continue }
      (east, south) = (square % 21 - 10, square / 21 - 10)
      expect level <= 6
      if level <= 1 { expect east.abs() <= 3 and south >= -2 }
      if level >= 3 { expect south.abs() <= 3 and east >= -1 }
    }
  }

  expect air.mass_in(small_map.cell_at(60_000.0, 0.0, 8000.0)) > 0
  expect air.mass_in(small_map.cell_at(0.0, -10_000.0, 2000.0)) > 0
}

test "three quarters of the ash starts in the upper half of the column" {
  counted = census_at(
    mixed.replace("1000 um", "1 um").replace("2 h", "0.02 h").replace("9 km", "6.096 km"),
    1,
    10_000,
  )
  upper = [2, 3, 4].sum(level => counted.air.mass_in(small_map.cell(10, 10, u32(level))))
  expect F64(upper).is_near(750_000.0, 15_000.0)
}

fn modeled_fates(count: model.Count) -> Fates {
  Fates {
    airborne: count.air.values().sum(),
    fallen: count.ground.values().sum(),
    off_map: count.off_map,
  }
}

test "a full batch that glides for hours leaves every cell of the usual map as the model does" {
  eruption = scenario.parse("""
    height 16 km
    duration 0.25 h
    mass 1000.003 t
    grain {each(20, 50)} um 100 %
    wind below 3 km from 350 at 15 kt
    wind below 7 km from 320 at 40 kt
    wind below 12 km from 290 at 70 kt
    wind below 16 km from 100 at 110 kt
    """)
  (grid, particles, times) = (Grid.covering(1500, 10), usual_size + 1, [Minute(180), 480])
  var all = List<Census>()
  air = Tally.new(grid, cells_per_square, max_kilograms)
  Plume.new(eruption, grid, particles, 3).carry(
    times,
    air,
    Tally.new(grid, 1, max_kilograms),
    air.most_bytes(),
    (_, censuses) => all.extend(censuses),
  )

  counts = model.counts(eruption, grid, particles, 3, times)
  for i, count in counts {
    expect all[i].fates == modeled_fates(count)

    cells =
      List.filled_by(cells_per_square, level => all[i].air.region(level, level + 1, 1).count())
    expect cells.sum() == count.air.size
    for (column, row, level), mass in count.air {
      expect all[i].air.mass_in(grid.cell(u32(column), u32(row), u32(level))) == mass
    }
  }

  for (column, row), mass in counts[1].ground {
    expect all[1].ground.mass_in(grid.cell(u32(column), u32(row), 0)) == mass
  }

  expect counts[1].off_map > 0 and not counts[1].ground.is_empty()
}

// The kilograms at each `(east, south, level)` that has any, up to `reach` squares from the vent's.
fn cells_within(tally: Tally, reach: Int) -> Map<(Int, Int, Int), Kilograms> {
  var cells = Map<(Int, Int, Int), Kilograms>()
  for east in -reach..=reach {
    for south in -reach..=reach {
      (column, row) = (u32(tally.grid.reach + east), u32(tally.grid.reach + south))
      for level in 0..tally.levels {
        mass = tally.mass_in(tally.grid.cell(column, row, u32(level)))
        if mass > 0 { cells[(east, south, level)] = mass }
      }
    }
  }

  cells
}

fn expect_same_cells(small: Census, wide: Census) {
  reach = small.air.grid.reach
  (air, ground) = (cells_within(wide.air, reach), cells_within(wide.ground, reach))
  expect cells_within(small.air, reach) == air and cells_within(small.ground, reach) == ground

  (airborne, fallen) = (air.values().sum(), ground.values().sum())
  released = wide.fates.airborne + wide.fates.fallen + wide.fates.off_map
  expect small.fates == Fates { airborne, fallen, off_map: released - airborne - fallen }
}

// Its high wind carries ash away, and its low one brings it back as it sinks.
fn there_and_back(micrometers: Int, bearing: Int, knots: Int) -> Text {
  """
    height 10 km
    duration 1 h
    mass 1000.003 t
    grain {micrometers} um 100 %
    wind below 5 km from {(bearing + 180) % 360} at {knots} kt
    wind below 10 km from {bearing} at {knots} kt
    """
}

test "every cell of a small map holds just the ash that it does on a wider one" (seed: u64) {
  var rng = random.new(seed)
  text = there_and_back(rng.between(60, 400), rng.below(360), rng.below([40, 400][rng.below(2)]))
  (time, square_km) = (rng.below(500), [1, 5, 7, 10, 40, 1000][rng.below(6)])
  radius = rng.between(1, min(8 * square_km, 2000))
  wider = rng.between(radius + square_km, min(500 * square_km, 3000))
  expect_same_cells(
    censuses_at(text, [time], 200, seed, grid: Grid.covering(radius, square_km))[0],
    censuses_at(text, [time], 200, seed, grid: Grid.covering(wider, square_km))[0],
  )
}

test "so does a cell whose western border is the small map's edge, with ash exactly on that" {
  // A minute of this wind and the smallest nudge against it come to exactly 1,500 m.
  text = """
    height 9 km
    duration 0.02 h
    mass 8 t
    grain 10 um 100 %
    wind below 9 km from 90 at 48.626121 kt
    """
  expect_same_cells(
    censuses_at(text, [1], 8000, grid: Grid.covering(1, 1))[0],
    censuses_at(text, [1], 8000, grid: Grid.covering(5, 1))[0],
  )
}

test "ash comes back from anywhere short of the far edge, and never from there" {
  text = there_and_back(60, each(0, 90, 180, 270), 400)
  (grid, times) = (Grid.covering(500, each(1, 5, 7, 999)), List.filled_by(24, i => Minute(30 * i)))
  counts = model.counts(scenario.parse(text), grid, 200, 0, times)
  for i, census in censuses_at(text, times, 200, grid: grid) {
    expect census.fates == modeled_fates(counts[i])
  }

  // It takes about eight hours to go to the far edge and back, or twelve with the largest squares.
  expect counts[15].air.size > 0 and (counts[23].air.size > 0) == (grid.square_km == 999)
}

test "what has left the widest map never comes back" (
  particles: SomeParticles,
  waits: [Wait; 4],
  seed: u64,
) {
  times = List.filled_by(waits.size, i => Minute(240 + waits[..i + 1].sum()))
  (text, grid) = (there_and_back(60, 270, 400), Grid.covering(3000, 100))
  censuses = censuses_at(text, times, particles, seed, grid: grid)
  expect censuses.map(census => census.fates.off_map).is_sorted()
}
