import ./census { Ledger }
import ./grid { cells_per_square }
import ./scenario

// Its coarse grains fall close by, and its fine ones leave a small map within a few hours.
const mixed = """
  height 9 km
  duration 2 h
  mass 1000.003 t
  grain 10 um 33.3 %
  grain 1000 um 66.7 %
  wind below 4 km from 0 at 10 kt
  wind below 9 km from 270 at 40 kt
  """

const small_map = Grid { reach: 10, square_km: 10 }

type SomeParticles = Int where 1 <= it <= 300
type Wait = Int where 0 <= it <= 200

fn census_at(text: Str, time: Minute, particles: Particles, seed: u64 = 0) -> Census {
  var plume = Plume.new(scenario.parse(text), small_map, particles, seed)
  plume.advance_to(time)
  plume.census()
}

expect census_at(mixed, 0, 100).ledger()
  == Ledger { released: 0, airborne: 0, fallen: 0, off_map: 0 }

test "the ledger balances, and what has fallen or left never comes back" (
  particles: SomeParticles,
  waits: [Wait; 4],
  seed: u64,
) {
  var plume = Plume.new(scenario.parse(mixed), small_map, particles, seed)
  for wait in waits {
    before = plume.census()
    plume.advance_to(plume.now + wait)
    after = plume.census()
    Ledger { released, airborne, fallen, off_map } = after.ledger()
    expect released == airborne + fallen + off_map
    expect plume.now < 120 or released == 1_000_003
    expect after.off_map >= before.off_map
    for square, mass in after.ground { expect mass >= before.ground[square] }
  }
}

test "stopping to look on the way changes nothing" (
  stop: Wait,
  particles: SomeParticles,
  seed: u64,
) {
  var plume = Plume.new(scenario.parse(mixed), small_map, particles, seed)
  plume.advance_to(stop)
  plume.advance_to(200)
  expect plume.census() == census_at(mixed, 200, particles, seed)
}

expect census_at(mixed, 60, 100, seed: 1) != census_at(mixed, 60, 100, seed: 2)

test "in the end, coarse ash has fallen and fine ash has gone" {
  ledger = census_at(mixed, 24 * 60, 3000).ledger()
  expect ledger.airborne == 0
  expect F64(ledger.fallen).is_near(667_000.0, 2000.0)
}

test "each layer's ash goes its own way" {
  counted = census_at(mixed.replace("1000 um", "1 um"), 60, 3000)
  for cell, mass in counted.air {
    if mass == 0 { continue }
    (square, level) = (cell / cells_per_square, cell % cells_per_square)
    (east, south) = (square % 21 - 10, square / 21 - 10)
    expect level <= 6
    if level <= 1 { expect east.abs() <= 3 and south >= -2 }
    if level >= 3 { expect south.abs() <= 3 and east >= -1 }
  }

  expect counted.air[small_map.cell_at(60_000.0, 0.0, 8000.0)] > 0
  expect counted.air[small_map.cell_at(0.0, -10_000.0, 2000.0)] > 0
}

test "three quarters of the ash starts in the upper half of the column" {
  counted = census_at(
    mixed.replace("1000 um", "1 um").replace("2 h", "0.02 h").replace("9 km", "6.096 km"),
    1,
    10_000,
  )
  upper = counted.air[small_map.cell_at(0.0, 0.0, 3048.0)..].sum()
  expect F64(upper).is_near(750_000.0, 15_000.0)
}
