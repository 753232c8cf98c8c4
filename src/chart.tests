import random
import ./bands { Band }
import ./forecast
import ./geometry { surrounds_square }
import ./model
import ./outline { Point }
import ./scenario

fn whole(text: Str) -> Int { text.to_int() else panic("a ring has whole numbers") }

// Reads a band's outlines back from the picture, once for each time.
fn drawn_outlines(picture: Str, band: Band) -> List<List<Ring>> {
  picture.lines().filter(line => line.contains("<title>{band}</title>")).map(line => {
    steps = line.split('"').get(1) else panic("a path begins with its steps")
    steps.split('M').filter(ring => not ring.is_empty()).map(ring => {
      ring.trim_suffix("Z").words().map(pair => {
        (east, south) = pair.cut(',')
        Point { east: whole(east), south: whole(south else "") }
      })
    })
  })
}

test "every cell above the limit is wholly inside an outline in the picture" (seed: u64) {
  var rng = random.new(seed)
  eruption = scenario.parse("""
    height 12 km
    duration 1 h
    mass 5000 t
    grain {rng.between(1, 200)} um 100 %
    wind below 5 km from {rng.below(360)} at {rng.below(60)} kt
    wind below 12 km from {rng.below(360)} at {rng.below(60)} kt
    """)
  request = Request {
    times: [20, 90],
    bands: [Band { bottom: 0, top: 3 }, Band { bottom: rng.below(6), top: 9 }],
    limit: 0.2,
    grid: Grid { reach: 6, square_km: rng.between(3, 15) },
    particles: 300,
    seed,
  }

  picture = draw(eruption, request, forecast.run(eruption, request))
  expect picture.contains(`viewBox="0 0 26 26"`)

  counts = model.counts(eruption, request.grid, request.particles, seed, request.times)
  var cells_above = 0
  cubic_meters = (1000.0 * F64(request.grid.square_km)).powi(2) * 1524.0
  for i, count in counts {
    for band in request.bands {
      outlines = drawn_outlines(picture, band)[i]
      for (column, row, level), mass in count.air {
        if band.bottom <= level < band.top and F64(mass) * 1e6 / cubic_meters > 0.2 {
          expect surrounds_square(outlines, column, row)
          cells_above += 1
        }
      }
    }
  }

  expect cells_above > 0
}

expect scale_bar(Grid.covering(1500, 10)).text().contains("h93v-5")
expect scale_bar(Grid.covering(1500, 10)).text().contains(">500 km<")
