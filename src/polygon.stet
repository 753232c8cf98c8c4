// Widens a hull into a polygon that has few enough corners for an advisory.
import ./hull { Hull, Side }
import ./sheet { FromCorner }

const max_corners = 7

// It has some of a hull's sides, each extended until it meets the next. They're in order of their
// direction, clockwise from due east, so the first always leaves the polygon's first corner.
pub type Polygon { pub readonly sides: List<Side> }
  claim 3 <= @sides.size <= 7

// An exact area. A map is under 9,000 km wide, which keeps both parts within 112 bits.
data Area { numerator: i128, denominator: i128 }

// A move of one kilometer.
data Direction { east: F64, south: F64 }

pub fn Polygon.around(cloud: Hull) -> Polygon {
  claim every side in result.sides { side.bounds(cloud.corners) }

  var sides = List.filled_by(cloud.corners.size, i => cloud.side(i))
  while sides.size > max_corners { _ = sides.remove(cheapest_to_drop(sides)) }
  Polygon { sides }
}

// They go clockwise from the first.
pub fn Polygon.corners(self) -> List<FromCorner> {
  claim result.size <= 7

  List.filled_by(@sides.size, i => meeting(@sides[(i + @sides.size - 1) % @sides.size], @sides[i]))
}

// Where those corners would be if every side were moved out by this much.
pub fn Polygon.corners_beyond(self, km: F64) -> List<FromCorner> {
  claim result.size == @sides.size

  List.filled_by(@sides.size, i => {
    (side, next) = (@sides[(i + @sides.size - 1) % @sides.size], @sides[i])
    (corner, out, next_out) = (meeting(side, next), outward(side), outward(next))
    reach = km / (1.0 + out.east * next_out.east + out.south * next_out.south)
    FromCorner {
      east: corner.east + reach * (out.east + next_out.east),
      south: corner.south + reach * (out.south + next_out.south),
    }
  })
}

// It's at right angles to the side, on its left.
fn outward(side: Side) -> Direction {
  (east, south) = (F64(side.to.east - side.from.east), F64(side.to.south - side.from.south))
  length = east.hypot(south)
  Direction { east: south / length, south: -east / length }
}

fn meeting(side: Side, next: Side) -> FromCorner {
  Side { from, to } = side
  along = F64(next.depth(from)) / F64(bend(side, next))
  FromCorner {
    east: F64(from.east) + along * F64(to.east - from.east),
    south: F64(from.south) + along * F64(to.south - from.south),
  }
}

// A tie goes to the earliest.
fn cheapest_to_drop(sides: [Side]) -> Size {
  var cheapest: (Size, Area)? = none
  for i, side in sides {
    (before, after) = (sides[(i + sides.size - 1) % sides.size], sides[(i + 1) % sides.size])
    area = added_area(before, side, after) else continue
    if cheapest is some((_, least)) and not area.is_below(least) { continue }
    cheapest = (i, area)
  }

  cheapest?.0 else panic("a convex shape with five sides or more has one that can be dropped")
}

// The triangle that dropping a side adds. It's none if its neighbors never meet beyond it.
fn added_area(before: Side, side: Side, after: Side) -> Area? {
  (bend_in, bend_out, whole_bend) = (bend(before, side), bend(side, after), bend(before, after))
  if whole_bend <= 0 { return none }

  // This is the determinant of the three lines' equations.
  determinant = side.depth(before.from) * whole_bend - after.depth(before.from) * bend_in
  Area {
    numerator: i128(determinant) * determinant,
    denominator: 2 * i128(bend_in) * bend_out * whole_bend,
  }
}

// It's above 0 if the second side is turned clockwise from the first by less than half a turn.
fn bend(first: Side, second: Side) -> Int { first.depth(second.to) - first.depth(second.from) }

// Rounding down can't change whether a number is below a whole one, and one that's too large for an
// i128 isn't.
fn Area.is_below(self, other: Area) -> Bool {
  @numerator.mul_div(other.denominator, @denominator, :floor) is some(scaled)
    and scaled < other.numerator
}
