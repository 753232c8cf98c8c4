import random
import ./bands { Band, usual_bands }
import ./drafting
import ./forecast
import ./geometry { surrounds, surrounds_square }
import ./model
import ./reading { attribute, drawn_outlines, is_note, panel_titled, rings_in }
import ./scenario
import ./sheet { FromCorner }

// Reads the map of fallen ash as a person would: each shape in the order that it's painted, with
// the milligrams on a square meter that the legend gives for its color.
fn drawn_loads(panel: Str) -> List<(Int, List<Ring>)> {
  lines = panel.lines()
  shapes = panel.cut_text("evenodd").1?.cut_text("</svg>").0 else panic("it has a map")
  shapes.lines().filter(line => line.starts_with("<path")).map(shape => {
    key = lines.find_where(
      line => line.contains(`height="12"`) and attribute(line, "fill") == attribute(shape, "fill")
    ) else panic("the legend has its color")
    label = lines[key + 1].cut('>').1?.strip_suffix(" g/m²</text>") else panic("it's in grams")
    ((1000.0 * (label.to_float() else 0.0)).round().to_int() else 0, rings_in(shape))
  })
}

test "every cell above the limit is wholly inside an outline in the picture" (seed: u64) {
  var rng = random.new(seed)
  eruption = scenario.parse("""
    height 12 km
    duration 1 h
    mass 5000 t
    grain {rng.between(1, 200)} um 100 %
    wind below 5 km from {rng.below(360)} at {rng.below(60)} kt
    wind below 12 km from {rng.below(360)} at {rng.below(60)} kt
    """)
  request = Request {
    times: [20, 90],
    bands: [Band { bottom: 0, top: 3 }, Band { bottom: rng.below(6), top: 9 }],
    limit: 0.2,
    grid: Grid { reach: [6, 150][rng.below(2)], square_km: rng.between(3, 15) },
    particles: 300,
    seed,
  }

  picture = draw(eruption, request, forecast.run(eruption, request))
  span = 4 * request.grid.reach + 2
  expect picture.count(`viewBox="0 0 ` + "{span} {span}" + `" fill-rule="evenodd"`) == 3

  counts = model.counts(eruption, request.grid, request.particles, seed, request.times)
  var squares_checked = 0
  for i, count in counts {
    for band in request.bands {
      outlines = drawn_outlines(picture, request.times[i], band)
      for (column, row) in count.squares_above(request.limit, request.grid, band) {
        expect surrounds_square(outlines, column, row)
        squares_checked += 1
      }
    }
  }

  expect squares_checked > 0
}

test "each square is shaded as the legend says, for the ash that has fallen by the last time" (
  seed: u64,
) {
  var rng = random.new(seed)
  eruption = scenario.parse("""
    height 12 km
    duration 1 h
    mass 1000000 t
    grain 4000 um 98.9 %
    grain 500 um 1 %
    grain 200 um 0.1 %
    wind below 5 km from {rng.below(360)} at {rng.below(40)} kt
    wind below 12 km from {rng.below(360)} at {rng.below(40)} kt
    """)
  grid = Grid { reach: [12, 35][rng.below(2)], square_km: rng.between(3, 10) }
  request = Request { times: [15, 150], bands: [], limit: 0.2, grid, particles: 3000, seed }
  picture = draw(eruption, request, forecast.run(eruption, request))
  shapes = drawn_loads(panel_titled(picture, "Fallen ash at T+02:30, at least"))
  loads = [100, 1000, 10_000, 100_000, 1_000_000]
  expect shapes.map(shape => shape.0) == loads

  ground = model.counts(eruption, grid, request.particles, seed, [150])[0].ground
  var seen = Set<Int?>()
  for column in 0..grid.side() {
    for row in 0..grid.side() {
      milligrams_per_m2 =
        F64(ground.get((column, row)) else 0) * 1e6 / (1000.0 * F64(grid.square_km)).powi(2)
      on_top = shapes.last_where(shape => surrounds(shape.1, F64(2 * column + 1), F64(2 * row + 1)))
      expect on_top?.0 == loads.last_where(load => F64(load) <= milligrams_per_m2)
      seen.add(on_top?.0)
    }
  }

  expect seen.size >= 3
}

expect scale_bar(Grid.covering(1500, 10)).text().contains("h93v-5")
expect scale_bar(Grid.covering(1500, 10)).text().contains(">500 km<")

const calm_hour = "vent 64 N 19.5 W\nheight 8.5 km\nduration 1 h\nmass 5000 t\ngrain 10 um 100 %\nwind below 9 km from 0 at 0 kt"

expect summary(scenario.parse(calm_hour))
  == "A 8.5 km column at 64°N 19.5°W releases 5,000 t of ash by T+01:00."

test "each band has a color of its own, which is the one beside its name in the legend" {
  bands = List.filled_by(each(1, 2, 3, 6, 29), i => Band { bottom: i, top: i + 1 })
  grid = Grid.covering(50, 10)
  request = Request { times: [5], bands, limit: 0.2, grid, particles: 50, seed: 0 }
  eruption = scenario.parse(calm_hour)
  lines = panel_titled(draw(eruption, request, forecast.run(eruption, request)), "T+00:05").lines()
  var colors = Set<Text>()
  for band in bands {
    shape = lines.first_where(line => line.contains(">{band}</title>")) else panic("it's drawn")
    label = lines.find_where(line => line.contains(">{band}</text>")) else panic("it's named")
    color = attribute(lines[label - 1], "fill")
    expect attribute(shape, "fill") == color and attribute(shape, "stroke") == color
    colors.add(color)
  }

  expect colors.size == bands.size
}

test "a place is drawn in the square that ash above it is counted in" {
  grid = Grid.covering(each(400, 500), each(1, 3, 10, 75))
  vent = Location { latitude: 64.0, longitude: -19.5 }
  place = Location { latitude: each(62.0, 66.5), longitude: each(-24.0, -14.5) }
  FromVent { east, north } = basemap.project(vent, place)
  square = [east, -north].map(km => model.strip_at(grid, F32(1000.0 * km)))

  // A pixel is written to a tenth, which is a fifth of the smallest square.
  for axis, pixels in projected([place], vent, grid).trim_prefix("M").split(',').list() {
    part = (pixels.to_float() else panic("it's a number")) / F64(map_size)
    expect (part * F64(grid.side())).is_near(F64(square[axis]) + 0.5, 0.6)
  }
}

// Reads a dashed path's corners back.
fn dashed_corners(line: Str, grid: Grid) -> List<FromCorner> {
  steps = attribute(line, "d")
  points = steps.strip_prefix("M")?.strip_suffix("Z") else panic("it's closed")
  points.words().map(point => {
    [x, y] = point.split(',').filter_map(number => number.to_float()) else panic("it's a pair")
    FromCorner { east: x * F64(grid.square_km) / 2.0, south: y * F64(grid.square_km) / 2.0 }
  })
}

test "an advisory adds just the model's polygons, dashed and unfilled in their band's color" {
  eruption = scenario.parse(calm_hour.replace("from 0 at 0 kt", "from 300 at 90 kt"))
  grid = Grid.covering(300, each(3, 10, 999))
  plain = Request {
    times: [0, 40, 120],
    bands: [Band { bottom: 0, top: 4 }, Band { bottom: 9, top: 11 }, Band { bottom: 4, top: 7 }],
    limit: 0,
    grid,
    particles: 12,
    seed: 3,
  }

  advised = Request { ..plain, advisory_step: 1 }
  picture = draw(eruption, advised, forecast.run(eruption, advised))
  expect picture.contains("stroke-dasharray")
  expect picture.lines().filter(line => not line.contains("stroke-dasharray"))
    == draw(eruption, plain, forecast.run(eruption, plain)).lines()

  for i, count in model.counts(eruption, grid, plain.particles, plain.seed, plain.times) {
    lines = panel_titled(picture, "{time_label(plain.times[i])}: ash above").lines()
    dashes = lines.filter(line => line.contains("stroke-dasharray"))
    expect dashes.all(line => attribute(line, "fill") == "none")
    for band in plain.bands {
      outline = lines.first_where(line => line.contains(">{band}</title>")) else panic("it's drawn")
      drawn = dashes.filter(line => attribute(line, "stroke") == attribute(outline, "stroke"))
      hulls = drafting.hulls(count.squares_above(plain.limit, grid, band), grid.square_km)
      expect drawn.size == hulls.size
      for j, hull in hulls {
        expect drafting.are_alike(dashed_corners(drawn[j], grid), drafting.polygon(hull), 0.05)
      }
    }
  }
}

fn pixels(text: Str) -> Int { text.to_int() else panic("the layout is in whole pixels") }

// From the top of a line's lettering or swatch to its bottom, with room for descenders.
fn rows_covered(line: Str) -> (Int, Int) {
  y = pixels(attribute(line, "y"))
  if line.starts_with("<rect") { return (y, y + pixels(attribute(line, "height"))) }
  size = pixels(attribute(line, "font-size"))
  (y - size, y + size.ceil_div(3))
}

// Each note is below its map, and shares no row of pixels with other lettering or a swatch. All of
// those end before the titles of the maps below, or the page's edge.
fn check_notes_cover_nothing(picture: Str) {
  panels = picture.split_text("translate(").list()[1..]
  tops = panels.map(panel => pixels(panel.cut(')').0.words().list()[1]))
  for i, panel in panels {
    lines = panel.lines().filter(line => line.contains("font-size") or line.contains(`height="12"`))
    covered = lines.map(line => rows_covered(line))
    end = tops.first_where(top => top > tops[i]).map(top => top + covered[0].0)
      else pixels(attribute(picture.lines()[0], "height"))
    for j, (top, bottom) in covered {
      expect tops[i] + bottom <= end
      if is_note(lines[j]) {
        expect top > map_size and covered.count(other => other.0 < bottom and top < other.1) == 1
      }
    }
  }
}

test "each map's notes say just what the model has it leave out, and cover nothing" (seed: u64) {
  var rng = random.new(seed)
  eruption = scenario.parse("""
    height {rng.between(5, 30)} km
    duration 0.2 h
    mass {["0.003", "5000"][rng.below(2)]} t
    grain {[10, 500, 4000][rng.below(3)]} um 100 %
    wind below 4 km from 90 at {rng.below(100)} kt  # This can bring ash back.
    wind below 30 km from 270 at {rng.below(60)} kt
    """)
  seeks_high_ash = rng.below(3) > 0
  chosen_bands = List.filled_by(rng.between(1, 12), i => Band { bottom: i, top: i + 1 })
  request = Request {
    times: List.filled_by(rng.between(1, 6), i => units.Minute(20 * i + rng.below(20))),
    bands: if seeks_high_ash { usual_bands } else { chosen_bands },
    limit: 0,
    grid: Grid { reach: rng.below(6), square_km: 10 },
    particles: 50,
    seed,
    seeks_high_ash,
    advisory_step: if rng.below(2) == 0 { 1 } else { none },
  }

  picture = draw(eruption, request, forecast.run(eruption, request))
  check_notes_cover_nothing(picture)
  for i, count in model.counts(eruption, request.grid, request.particles, seed, request.times) {
    cells = count.cells_above(request.limit, request.grid)
    is_high = seeks_high_ash and cells.any(((_, _, level)) => 50 * level >= 550)
    is_off = count.air.values().sum() + count.ground.values().sum() != count.released
    panel = panel_titled(picture, "{time_label(request.times[i])}: ash above")
    expect panel.count(">Ash above FL550 is left out<") == Int(is_high)
    expect panel.count(">Ash off the map is left out<") == Int(is_off)
    if i == request.times.size - 1 {
      expect panel_titled(picture, "Fallen ash").count(">Ash off the map is left out<")
        == Int(is_off)
    }
  }
}
