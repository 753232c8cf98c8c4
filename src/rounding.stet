// Chooses the positions that the advisory prints for a band's polygons. They're the nearest
// multiples, unless those would leave ash out.
import ./clusters
import ./grid { SquareKm }
import ./outline { Region }
import ./plot { Plot, Square }
import ./polygon { Polygon }
import ./position { Position, Step }
import ./sheet { FromCorner, Sheet }

// Rounding to n minutes moves a corner by less than n km along each of latitude and longitude. The
// map stretches that a little, so moving a side out by this many times n km is far more than
// enough.
const most_steps_out = 10.0

// Each try moves the sides out by this many times n km. Over Iceland, multiples of n minutes are at
// least 0.7 n km apart, so a corner seldom skips one. Changing this changes the printed corners.
const steps_per_try = 0.2

// A polygon, and its corners as the advisory prints them.
pub data RoundedPolygon { exact: Polygon, corners: List<Position> }

// Rounds each of the region's polygons, in order.
pub fn round(
  polygons: [Polygon],
  region: Region,
  sheet: Sheet,
  step: Step,
) -> List<RoundedPolygon> {
  claim result.map(polygon => polygon.exact) == polygons
  claim every polygon in result { has_round_corners(polygon.exact, polygon.corners, step) }

  nearest = polygons.map(exact => RoundedPolygon {
    exact,
    corners: nearest_to(exact.corners(), sheet, step),
  })

  // Whole minutes are always within the 10 km that a polygon has to spare.
  if step == 1 or polygons.is_empty() { return nearest }

  plots = nearest.map(polygon => plotted(polygon.corners, sheet))
  shares = share_out(region, sheet.grid.square_km, polygons, plots)
  List.filled_by(polygons.size, i => taking_in(shares[i], nearest[i], sheet, step))
}

// The squares that each polygon has to take in. A square goes to the first that holds it when it's
// rounded to the nearest, so that no polygon is moved for ash that another already has.
fn share_out(
  region: Region,
  km: SquareKm,
  polygons: [Polygon],
  nearest: [Plot],
) -> List<List<Square>> {
  all = List.filled_by(polygons.size, i => i)
  var shares = List.filled(polygons.size, List<Square>())
  for row in 0..region.side {
    spanning = all.filter(i => nearest[i].spans_row(row, km))
    for column in 0..region.side {
      if not region.has(column, row) { continue }
      square = Square { column, row, km }
      keeper = spanning.first_where(i => nearest[i].holds(square))
        else polygons.find_where(polygon => clusters.has_room_for(polygon, column, row, km))
        else panic("one of the region's polygons has room for each of its squares")
      shares[keeper].push(square)
    }
  }

  shares
}

// Moves a polygon's sides out until its rounded corners take in the squares. Then each corner goes
// back to the earliest place that it had on the way where they still do.
fn taking_in(
  squares: [Square],
  nearest: RoundedPolygon,
  sheet: Sheet,
  step: Step,
) -> RoundedPolygon {
  proved require has_round_corners(nearest.exact, nearest.corners, step)
  claim result.exact == nearest.exact, has_round_corners(result.exact, result.corners, step)
  claim takes_in(result.corners, squares, sheet)

  exact = nearest.exact
  var corners = nearest.corners, too_tight = List<List<Position>>()
  while not takes_in(corners, squares, sheet) {
    invariant has_round_corners(exact, corners, step)
    invariant every earlier in too_tight { has_round_corners(exact, earlier, step) }

    too_tight.push(corners)
    steps_out = steps_per_try * F64(too_tight.size)
    if steps_out > most_steps_out { panic("rounding can't move a side in this far") }
    corners = nearest_to(exact.corners_beyond(steps_out * F64(step)), sheet, step)
  }

  for i in 0..corners.size {
    for earlier in too_tight {
      further = replace(edit corners[i], earlier[i])
      if further == earlier[i] or takes_in(corners, squares, sheet) { break }
      corners[i] = further
    }
  }

  RoundedPolygon { exact, corners }
}

fn takes_in(corners: [Position], squares: [Square], sheet: Sheet) -> Bool {
  shape = plotted(corners, sheet)
  squares.all(square => shape.holds(square))
}

fn plotted(corners: [Position], sheet: Sheet) -> Plot {
  Plot(corners.map(corner => sheet.project(corner.location())))
}

fn nearest_to(corners: [FromCorner], sheet: Sheet, step: Step) -> List<Position> {
  claim result.size == corners.size, every corner in result { corner.is_multiple_of(step) }

  corners.map(corner => Position.nearest(sheet.locate(corner), step))
}

// There's a position for each of the polygon's corners, and all of those are multiples of the step.
pub spec fn has_round_corners(polygon: Polygon, corners: [Position], step: Step) -> Bool {
  corners.size == polygon.sides.size and every corner in corners { corner.is_multiple_of(step) }
}
