// Draws a forecast as one SVG picture, with a map for each time and a map of fallen ash.
import markup
import ./bands { concentration_text }
import ./basemap { FromVent }
import ./fallout { Load }
import ./forecast { Forecast, Request, Snapshot }
import ./grid { Grid }
import ./notices
import ./polygon { Polygon }
import ./scenario { Location, Scenario }
import ./shapes { Ring }
import ./units { time_label }

// These are in pixels.
const map_size = 560
const margin = 24
const header_height = 76
const title_height = 24
const key_height = 22
const note_height = 20

const keys_per_row = 5

// A line of the legend.
data Key { color: Text, label: Text }

// Its notes say what the map leaves out. Each has a line between the map and the legend.
data Panel { title: Text, shapes: List<Html>, keys: List<Key>, notes: List<Text> }

pub fn draw(scenario: Scenario, request: Request, forecast: Forecast) -> Text {
  var panels = forecast.snapshots.map(snapshot => air_panel(snapshot, request))
  panels.push(ground_panel(forecast))

  columns = (panels.size - 1).isqrt() + 1
  key_rows = max(request.bands.size, Load.all.size).ceil_div(keys_per_row)
  note_rows = panels.map(panel => panel.notes.size).max() else panic("there's a map of fallen ash")
  below_map = note_rows * note_height + key_rows * key_height
  (pitch_x, pitch_y) = (map_size + margin, title_height + map_size + below_map + margin)
  (width, height) =
    (margin + columns * pitch_x, header_height + panels.size.ceil_div(columns) * pitch_y)

  var placed = List<Html>()
  for i, panel in panels {
    (x, y) = (margin + i % columns * pitch_x, header_height + i / columns * pitch_y + title_height)
    placed.push("<g transform='translate({x} {y})'>\n{panel.drawn(request.grid)}</g>\n")
  }

  picture: Html = """
    <svg xmlns="http://www.w3.org/2000/svg" width="{width}" height="{height}" viewBox="0 0 {width} {height}" font-family="sans-serif" font-size="12" fill="#222">
    <defs>{background(scenario.vent, request.grid)}</defs>
    <rect width="{width}" height="{height}" fill="#fff"/>
    <text x="{margin}" y="36" font-size="22" font-weight="bold">Volcanic ash: for exercises only</text>
    <text x="{margin}" y="58" font-size="14">{summary(scenario)}</text>
    {placed}</svg>

    """
  picture.xml()
}

fn summary(scenario: Scenario) -> Text {
  (km, tonnes) = (F64(scenario.height) / 1000.0, scenario.mass.ceil_div(1000).with_commas())
  vent = "{scenario.vent.latitude}°N {-scenario.vent.longitude}°W"
  "A {km} km column at {vent} releases {tonnes} t of ash by {time_label(scenario.duration)}."
}

// Every map uses this one drawing of the sea and the land.
fn background(vent: Location, grid: Grid) -> Html {
  land = basemap.coasts.map(coast => "{projected(coast, vent, grid)}Z").join("")
  lines = basemap.graticule().map(line => projected(line, vent, grid)).join("")
  """
    <svg id="background" width="{map_size}" height="{map_size}" viewBox="0 0 {map_size} {map_size}">
    <rect width="{map_size}" height="{map_size}" fill="#e6eff6"/>
    <path d="{land}" fill="#fbfaf5" stroke="#8d979e" stroke-width="0.8" stroke-linejoin="round"/>
    <path d="{lines}" fill="none" stroke="#8d979e" stroke-opacity="0.35" stroke-width="0.6"/>
    </svg>
    """
}

fn projected(line: [Location], vent: Location, grid: Grid) -> Text {
  (middle, pixels_per_km) = (F64(map_size / 2), F64(map_size) / F64(grid.side() * grid.square_km))
  points = line.map(place => {
    FromVent { east, north } = basemap.project(vent, place)
    (x, y) = (middle + east * pixels_per_km, middle - north * pixels_per_km)
    "{x.to_fixed(1)},{y.to_fixed(1)}"
  })

  "M{points.join(" ")}"
}

// The usual three bands come out red, green and blue, from the lowest up.
fn air_panel(snapshot: Snapshot, request: Request) -> Panel {
  limit = concentration_text(request.limit)
  var panel = Panel {
    title: "{time_label(snapshot.time)}: ash above {limit} mg/m³",
    shapes: [],
    keys: [],
    notes: notices.air_notes(snapshot),
  }

  var on_top = List<Html>()
  for i, cloud in snapshot.clouds {
    color = "hsl({360 * i / snapshot.clouds.size}, 70%, 40%)"
    label = "{cloud.band}"
    panel.keys.push(Key { color, label })
    panel.shapes.push("""
      <path d="{path(cloud.outlines)}" fill="{color}" fill-opacity="0.22" stroke="{color}"><title>{label}</title></path>

      """)
    if cloud.polygons is some(polygons) {
      on_top.append(polygons.map(polygon => dashed(polygon.exact, color, request.grid)))
    }
  }

  panel.shapes.append(on_top)
  panel
}

fn dashed(polygon: Polygon, color: Str, grid: Grid) -> Html {
  half_square_km = F64(grid.square_km) / 2.0
  points = polygon.corners().map(corner => {
    (x, y) = (corner.east / half_square_km, corner.south / half_square_km)
    "{x.to_fixed(4)},{y.to_fixed(4)}"
  })

  """
    <path d="M{points.join(" ")}Z" fill="none" stroke="{color}" stroke-dasharray="{in_half_squares(4.0, grid)}"/>

    """
}

fn in_half_squares(pixels: F64, grid: Grid) -> Text {
  (pixels * F64(2 * grid.side()) / F64(map_size)).to_fixed(4)
}

fn ground_panel(forecast: Forecast) -> Panel {
  last = forecast.snapshots[forecast.snapshots.size - 1]
  var panel = Panel {
    title: "Fallen ash at {time_label(last.time)}, at least",
    shapes: [],
    keys: [],
    notes: notices.map_notes(last),
  }

  for contour in forecast.fallen {
    color = shade(contour.load)
    panel.keys.push(Key { color, label: "{F64(contour.load.milligrams_per_m2) / 1000.0} g/m²" })
    panel.shapes.push("<path d='{path(contour.rings)}' fill='{color}'/>\n")
  }

  panel
}

table shade(load: Load) -> Str {
  :trace    => "#f9dc8c"
  :dusting  => "#f5ad4a"
  :light    => "#dd6f20"
  :moderate => "#a23c0c"
  :heavy    => "#451a08"
}

// The map is measured in half squares, as the rings are, so that drawing doesn't round them.
fn Panel.drawn(self, grid: Grid) -> Html {
  span = 2 * grid.side()
  line_width = in_half_squares(1.5, grid)
  middle = map_size / 2
  """
    <text y="-8" font-size="15" font-weight="bold">{@title}</text>
    <use href="#background"/>
    <svg width="{map_size}" height="{map_size}" viewBox="0 0 {span} {span}" fill-rule="evenodd" stroke-width="{line_width}" stroke-linejoin="round">
    {@shapes}</svg>
    <path d="M{middle} {middle - 6}l5 9h-10z" stroke="#fff"/>
    <rect width="{map_size}" height="{map_size}" fill="none" stroke="#555"/>
    {scale_bar(grid)}{note_lines(@notes)}{legend(@keys, map_size + @notes.size * note_height)}
    """
}

fn path(rings: [Ring]) -> Text {
  rings.map(ring => "M{ring.map(point => "{point.east},{point.south}").join(" ")}Z").join("")
}

// Its length is the longest round number that takes up no more than a quarter of the map.
fn scale_bar(grid: Grid) -> Html {
  map_km = grid.side() * grid.square_km
  km = [2000, 1000, 500, 200, 100, 50, 20, 10, 5, 2].first_where(length => 4 * length <= map_km)
    else 1
  """
    <path d="M14 {map_size - 19}v5h{km * map_size / map_km}v-5" fill="none" stroke="#222"/>
    <text x="19" y="{map_size - 20}">{km} km</text>

    """
}

fn note_lines(notes: [Text]) -> List<Html> {
  var lines = List<Html>()
  for i, note in notes {
    y = map_size + (i + 1) * note_height
    lines.push("<text y='{y}' font-size='14' font-weight='bold'>{note}</text>\n")
  }

  lines
}

fn legend(keys: [Key], top: Int) -> List<Html> {
  var entries = List<Html>()
  for i, key in keys {
    x = i % keys_per_row * (map_size / keys_per_row)
    y = top + 10 + i / keys_per_row * key_height
    entries.push("""
      <rect x="{x}" y="{y}" width="12" height="12" fill="{key.color}"/>
      <text x="{x + 16}" y="{y + 10}" font-size="11">{key.label}</text>

      """)
  }

  entries
}
