import random { Rng }
import ./drafting
import ./fallout { Load }
import ./geometry { region_with }
import ./model { Count }
import ./scenario

fn modeled_cloud(count: Count, request: Request, band: Band) -> Cloud {
  squares = count.squares_above(request.limit, request.grid, band)
  Cloud {
    band,
    area_km2: squares.size * request.grid.square_km.pow(2),
    outlines: region_with(request.grid.side(), squares).enclose(),
    polygons: none,
  }
}

// A forecast without the particles that only proofs can see.
data Findings { snapshots: List<(Minute, Ledger, List<Cloud>)>, fallen: List<Contour> }

fn found(eruption: Scenario, request: Request) -> Findings {
  Forecast { snapshots, fallen } = run(eruption, request)
  Findings {
    snapshots: snapshots.map(snapshot => (snapshot.time, snapshot.ledger, snapshot.clouds)),
    fallen,
  }
}

fn modeled(eruption: Scenario, request: Request) -> Findings {
  Request { grid, times, particles, seed, .. } = request
  counts = model.counts(eruption, grid, particles, seed, times)
  snapshots = List.filled_by(times.size, i => {
    Count { released, air, ground, off_map } = counts[i]
    ledger = Ledger {
      released,
      airborne: air.values().sum(),
      fallen: ground.values().sum(),
      off_map,
    }

    (times[i], ledger, request.bands.map(band => modeled_cloud(counts[i], request, band)))
  })

  fallen = Load.all.map(load => {
    least = load.milligrams_per_m2 * grid.square_km.pow(2)
    squares = counts[counts.size - 1].ground.filter_map((square, mass) => if mass >= least {
      square
    } else {
      none
    })

    Contour { load, rings: region_with(grid.side(), squares).trace() }
  })

  Findings { snapshots, fallen }
}

fn any_eruption(edit rng: Rng) -> Scenario {
  var text = """
    height {F64(rng.between(1, 400)) / 10.0} km
    duration {0.01 * F64(300.0).pow(rng.float())} h
    mass {F64(10.0).pow(if rng.below(2) == 0 { 16.0 * rng.float() - 3.0 } else { 3.0 + rng.float() })} t
    grain {F64(100.0).pow(rng.float())} um 70 %
    grain {F64(60_000.0).pow(rng.float())} um 30 %

    """
  var top = 0
  for _ in 0..rng.below(16) {
    top += rng.between(1, 2500)
    text.add("wind below {F64(top) / 1000.0} km from {rng.below(360)} at {rng.below(60)} kt\n")
  }

  scenario.parse("{text}wind below 40 km from {rng.below(360)} at {rng.below(60)} kt")
}

fn any_band(edit rng: Rng) -> Band {
  top = rng.between(1, 29)
  Band { bottom: rng.below(top), top }
}

test "a run with several batches and several legs gives exactly what the slow model does" {
  eruption = scenario.parse("""
    height 3 km
    duration 0.1 h
    mass 300000 t
    grain 10 um 95 %
    grain 2000 um 5 %
    wind below 1 km from 0 at 10 kt
    wind below 3 km from 270 at 90 kt
    """)
  request = Request {
    times: [2, 4, 5, 7, 9],
    bands: [Band { bottom: 0, top: 29 }],
    limit: 1000,
    grid: Grid { reach: 2, square_km: 3 },
    particles: 9000,
    seed: 1,
  }

  expect found(eruption, request) == modeled(eruption, request)
}

test "so does a generated one" (seed: u64) {
  var rng = random.new(seed), times = List<Minute>()
  for _ in 0..rng.between(1, 8) { times.push(rng.below(150)) }

  limits: List<Concentration> = [0, 0.001, 0.2, 0.2, 2, 1000]
  eruption = any_eruption(edit rng)
  request = Request {
    times: times.sorted(),
    bands: [any_band(edit rng), any_band(edit rng)],
    limit: limits[rng.below(limits.size)],
    grid: Grid { reach: rng.below(12), square_km: [1, 7, 10, 14, 15, 1000][rng.below(6)] },
    particles: rng.between(1, 400),
    seed,
  }

  expect found(eruption, request) == modeled(eruption, request)
}

// Its winds take ash to all four quarters of the map, and off each edge.
const far_flung = """
  height 20 km
  duration 7 h
  mass 9000000 t
  grain 5 um 60 %
  grain 100 um 30 %
  grain 2000 um 10 %
  wind below 8 km from 40 at 330 kt
  wind below 12 km from 130 at 370 kt
  wind below 16 km from 230 at 400 kt
  wind below 20 km from 320 at 350 kt
  """

test "so does a run on the usual map, on the widest, and where a row just fills its words" {
  grid = each(
    Grid.covering(1500, 10),
    Grid.covering(3000, 6),
    Grid { reach: 63, square_km: 10 },
    Grid { reach: 64, square_km: 10 },
  )
  request = Request {
    times: [100, 200, 400],
    bands: [Band { bottom: 0, top: 7 }, Band { bottom: 5, top: 29 }],
    limit: each(Concentration(0.2), 20),
    grid,
    particles: 3000,
    seed: 2,
  }

  eruption = scenario.parse(far_flung)
  expected = modeled(eruption, request)
  expect found(eruption, request) == expected

  (_, ledger, clouds) = expected.snapshots[2]
  expect ledger.fallen > 0 and ledger.off_map > 0 and clouds.all(cloud => cloud.area_km2 > 0)
}

test "an advisory adds the slow model's polygons, and changes nothing else" (seed: u64) {
  var rng = random.new(seed)
  eruption = any_eruption(edit rng)
  request = Request {
    times: [rng.below(60), rng.between(60, 240)],
    bands: [any_band(edit rng), Band { bottom: 0, top: 29 }],
    limit: if rng.below(2) == 0 { 0 } else { 0.2 },
    grid: Grid { reach: rng.below(70), square_km: [1, 4, 7, 10, 25, 1000][rng.below(6)] },
    particles: rng.between(1, 60),
    seed,
    advisory_step: 1,
  }

  counts = model.counts(eruption, request.grid, request.particles, seed, request.times)
  var findings = found(eruption, request)
  for i, count in counts {
    for edit cloud in findings.snapshots[i].2 {
      squares = count.squares_above(request.limit, request.grid, cloud.band)
      hulls = drafting.hulls(squares, request.grid.square_km)
      polygons = cloud.polygons.take() else panic("an advisory was asked for")
      expect polygons.size == hulls.size
      for j, hull in hulls {
        expect drafting.are_alike(polygons[j].exact.corners(), drafting.polygon(hull), 1e-6)
      }
    }
  }

  expect findings == modeled(eruption, request)
}
