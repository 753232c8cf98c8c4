// Chooses the positions that the advisory prints for a band's polygons. They're the nearest
// multiples, unless those would leave ash out.
import ./basemap
import ./clusters
import ./grid { Grid }
import ./outline { Region }
import ./plot { Plot, Square }
import ./polygon { Polygon }
import ./position { Position, Step }
import ./scenario { Location }

// Rounding to n minutes moves a corner by less than n km along each of latitude and longitude. The
// map stretches that a little, so moving a side out by this many times n km is far more than
// enough.
const most_steps_out = 10.0

// The map that positions are plotted on, and how round they have to be.
pub data Rounding { vent: Location, grid: Grid, step: Step }

// The corners of each of the region's polygons, in order.
pub fn Rounding.positions(self, polygons: [Polygon], region: Region) -> List<List<Position>> {
  claim are_round_corners(result, polygons, @step)

  nearest = polygons.map(polygon => @rounded(polygon.corners()))

  // Whole minutes are always within the 10 km that a polygon has to spare.
  if @step == 1 or polygons.is_empty() { return nearest }

  shares = @share_out(region, polygons, nearest.map(corners => @plotted(corners)))
  List.filled_by(polygons.size, i => @taking_in(shares[i], polygons[i], nearest[i]))
}

// The squares that each polygon has to take in. A square goes to the first that holds it when it's
// rounded to the nearest, so that no polygon is moved for ash that another already has.
fn Rounding.share_out(
  self,
  region: Region,
  polygons: [Polygon],
  nearest: [Plot],
) -> List<List<Square>> {
  (km, all) = (@grid.square_km, List.filled_by(polygons.size, i => i))
  var shares = List.filled(polygons.size, List<Square>())
  for row in 0..region.side {
    spanning = all.filter(i => nearest[i].spans_row(row, km))
    for column in 0..region.side {
      if not region.has(column, row) { continue }
      square = Square { column, row, km }
      keeper = spanning.first_where(i => nearest[i].holds(square))
        else polygons.find_where(polygon => clusters.has_room_for(polygon, column, row, km))
        else panic("one of the region's polygons has room for each of its squares")
      shares[keeper].push(square)
    }
  }

  shares
}

// Moves a polygon's sides out until its rounded corners take in the squares. Then each corner goes
// back to the earliest place that it had on the way where they still do.
fn Rounding.taking_in(
  self,
  squares: [Square],
  polygon: Polygon,
  take nearest: List<Position>,
) -> List<Position> {
  proved require has_round_corners(polygon, nearest, @step)
  claim has_round_corners(polygon, result, @step), @takes_in(result, squares)

  var corners = nearest, too_tight = List<List<Position>>()
  while not @takes_in(corners, squares) {
    invariant has_round_corners(polygon, corners, @step)
    invariant every earlier in too_tight { has_round_corners(polygon, earlier, @step) }

    too_tight.push(corners)
    steps_out = 0.2 * F64(too_tight.size)
    if steps_out > most_steps_out { panic("rounding can't move a side in this far") }
    corners = @rounded(polygon.corners_beyond(steps_out * F64(@step)))
  }

  for i in 0..corners.size {
    invariant has_round_corners(polygon, corners, @step)

    for earlier in too_tight {
      invariant has_round_corners(polygon, corners, @step)

      further = replace(edit corners[i], earlier[i])
      if further == earlier[i] or @takes_in(corners, squares) { break }
      corners[i] = further
    }
  }

  corners
}

fn Rounding.takes_in(self, corners: [Position], squares: [Square]) -> Bool {
  shape = @plotted(corners)
  squares.all(square => shape.holds(square))
}

fn Rounding.plotted(self, corners: [Position]) -> Plot {
  Plot(corners.map(corner => {
    (east, north) = basemap.project(@vent, corner.location())
    (@middle() + east, @middle() - north)
  }))
}

fn Rounding.rounded(self, corners: [(F64, F64)]) -> List<Position> {
  claim result.size == corners.size, every corner in result { corner.is_multiple_of(@step) }

  corners.map(((east, south)) => {
    place = basemap.locate(@vent, east - @middle(), @middle() - south)
    Position.nearest(place, @step)
  })
}

// The vent is this many kilometers east and south of the map's northwest corner.
fn Rounding.middle(self) -> F64 { F64(@grid.side() * @grid.square_km) / 2.0 }

// Every polygon has a position for each of its corners, and all of those are multiples of the step.
pub spec fn are_round_corners(
  positions: [List<Position>],
  polygons: [Polygon],
  step: Step,
) -> Bool {
  opaque
  positions.size == polygons.size
    and every i, polygon in polygons { has_round_corners(polygon, positions[i], step) }
}

spec fn has_round_corners(polygon: Polygon, corners: [Position], step: Step) -> Bool {
  corners.size == polygon.sides.size and every corner in corners { corner.is_multiple_of(step) }
}
