import random
import ./basemap { FromVent }
import ./geometry { holds_square, region_with }
import ./grid { Grid }
import ./scenario { Location }

fn words(corners: [Position]) -> Text { corners.map(corner => "{corner}").join(" - ") }

test "a speck that the nearest half degrees would flatten gets those beyond it" {
  grid = Grid.covering(10, 10)
  sheet = Sheet { vent: Location { latitude: 64.9, longitude: -18.6 }, grid }
  region = region_with(grid.side(), [(1, 1)])
  polygons = clusters.polygons(region, 10)
  expect words(nearest_to(polygons[0].corners(), sheet, 30))
    == "N6500 W01900 - N6500 W01830 - N6500 W01830 - N6500 W01900"
  expect words(round(polygons, region, sheet, 30)[0].corners)
    == "N6500 W01900 - N6500 W01830 - N6430 W01800 - N6430 W01900"
}

// Specks and streaks, close enough together that one's rounded polygon may hold another's ash.
fn any_squares(edit rng: random.Rng, grid: Grid, column: Int, row: Int) -> List<(Int, Int)> {
  spread = 80.ceil_div(grid.square_km)
  var squares: List<(Int, Int)> = [(column, row)]
  for _ in 0..rng.below(12) {
    (x, y) = (column + rng.between(-spread, spread), row + rng.between(-spread, spread))
    (east, south) = (rng.between(-2, 2), rng.between(-2, 2))
    squares.append(List.filled_by([1, 1, 3, 20][rng.below(4)], i => (x + i * east, y + i * south)))
  }

  squares.filter(((x, y)) => 0 <= min(x, y) and max(x, y) < grid.side())
}

fn on_the_map(corners: [Position], vent: Location) -> List<FromVent> {
  corners.map(corner => basemap.project(vent, Location {
    latitude: F64(corner.north) / 60.0,
    longitude: F64(corner.east) / 60.0,
  }))
}

// The multiple of `step` minutes that's nearest to an angle, with 180° counted as east. It tries
// each one in and around the angle's own degree.
fn closest_multiple(degrees: F64, step: Step) -> Int {
  whole = degrees.floor().to_int() else panic("an angle is finite")
  multiples = List.filled_by(60 / step + 1, i => 60 * whole + i * step)
  minutes = multiples.min_by(n => (F64(n) - 60.0 * degrees).abs()) else panic("there are some")
  if minutes <= -180 * 60 { minutes + 360 * 60 } else { minutes }
}

test "a polygon has the nearest multiples unless they'd leave some of its ash in no polygon" (
  seed: u64,
) {
  var rng = random.new(seed)
  vent = Location { latitude: 60.0 + 12.0 * rng.float(), longitude: -5.0 - 25.0 * rng.float() }
  (km, step) = ([1, 3, 10, 25, 100][rng.below(5)], Step(each(1, 5, 10, 15, 30)))
  grid = Grid.covering(min(3000, 150 * km), km)

  // It's at the pole or the edge that's nearest to it, or else anywhere.
  to_pole = (111.2 * (90.0 - vent.latitude) / F64(km)).to_int_clamped(0, grid.reach)
  places = [(grid.reach, grid.reach - to_pole), (rng.below(grid.side()), rng.below(grid.side()))]
  (column, row) = places[rng.below(2)]
  squares = any_squares(edit rng, grid, column, row)
  region = region_with(grid.side(), squares)
  polygons = clusters.polygons(region, km)

  middle = F64(grid.side() * km) / 2.0
  exact = polygons.map(polygon => {
    polygon.corners().map(at => FromVent { east: at.east - middle, north: middle - at.south })
  })

  nearest = exact.map(corners => corners.map(corner => {
    Location { latitude, longitude } = basemap.locate(vent, corner)
    Position { north: closest_multiple(latitude, step), east: closest_multiple(longitude, step) }
  }))

  printed = round(polygons, region, Sheet { vent, grid }, step).map(polygon => polygon.corners)
  expect printed.map(corners => corners.size) == exact.map(corners => corners.size)
  expect left_out(squares, printed, vent, grid).is_empty()

  missed = left_out(squares, nearest, vent, grid)
  for i, corners in printed {
    expect corners == nearest[i] or missed.any(((x, y)) => holds_square(exact[i], grid, x, y))
    expect corners.all(corner => corner.north % step == 0 and corner.east % step == 0)

    // Each is still its own corner, no further off than two steps of latitude.
    for j, FromVent { east, north } in on_the_map(corners, vent) {
      km_off = (east - exact[i][j].east).hypot(north - exact[i][j].north)
      expect km_off <= 2.0 * 1.853 * F64(step)
    }
  }
}

fn left_out(
  squares: [(Int, Int)],
  polygons: [List<Position>],
  vent: Location,
  grid: Grid,
) -> List<(Int, Int)> {
  shapes = polygons.map(corners => on_the_map(corners, vent))
  squares.filter(((x, y)) => not shapes.any(shape => holds_square(shape, grid, x, y)))
}
