// Points and rings on the map, and what it means for rings to enclose a square.
part proofs/corners

// A place on the map, counted in half squares from its northwest corner.
pub data Point { east: Int, south: Int }

// The corners of a closed line. A point is inside a set of rings if an odd number surround it, so a
// ring within another is a hole.
pub type Ring = List<Point>

// Whether the whole of the square with this center is inside the rings, and none even touches it.
pub spec fn encloses(rings: [Ring], center: Point) -> Bool {
  surrounds(rings, center) and every ring in rings { misses(ring, center) }
}

// This is SVG's even-odd rule.
pub spec fn surrounds(rings: [Ring], point: Point) -> Bool {
  rings.sum(ring => winding(ring, point)) % 2 != 0
}

// How many times a ring goes clockwise around a point.
pub spec fn winding(ring: [Point], point: Point) -> Int {
  if ring.size == 0 {
    0
  } else {
    crossings(ring, point) + crossing(ring[ring.size - 1], ring[0], point)
  }
}

pub spec fn crossings(path: [Point], point: Point) -> Int {
  if path.size < 2 { return 0 }
  crossings(path[..path.size - 1], point)
    + crossing(path[path.size - 2], path[path.size - 1], point)
}

// It's 1 if a line goes south across the ray that runs east from the point, and -1 if it goes
// north.
pub spec fn crossing(from: Point, to: Point, point: Point) -> Int {
  opaque
  if from.south <= point.south < to.south and side_of(from, to, point) > 0 { return 1 }
  if to.south <= point.south < from.south and side_of(from, to, point) < 0 { return -1 }
  0
}

// No line of the ring touches the square with this center.
pub spec fn misses(ring: [Point], center: Point) -> Bool {
  ring.size == 0 or path_misses(ring, center) and not touches(ring[ring.size - 1], ring[0], center)
}

pub spec fn path_misses(path: [Point], center: Point) -> Bool {
  every i in 1..path.size { not touches(path[i - 1], path[i], center) }
}

// A line misses a square if they're apart on either axis, or at right angles to the line.
pub spec fn touches(from: Point, to: Point, center: Point) -> Bool {
  opaque
  is_alongside(from, to, center)
    and side_of(from, to, center).abs()
      <= (to.east - from.east).abs() + (to.south - from.south).abs()
}

spec fn is_alongside(from: Point, to: Point, center: Point) -> Bool {
  min(from.east, to.east) <= center.east + 1
    and max(from.east, to.east) >= center.east - 1
    and min(from.south, to.south) <= center.south + 1
    and max(from.south, to.south) >= center.south - 1
}

// It's above 0 for a point on the line's right, and in proportion to how far off that is.
spec fn side_of(from: Point, to: Point, point: Point) -> Int {
  (to.east - from.east) * (point.south - from.south)
    - (to.south - from.south) * (point.east - from.east)
}

// A short line toward one of the eight points of the compass.
pub spec fn is_step(from: Point, to: Point) -> Bool {
  (east, south) = ((to.east - from.east).abs(), (to.south - from.south).abs())
  east + south == 2
}

pub spec fn is_walk(ring: [Point]) -> Bool {
  ring.size > 0
    and is_step(ring[ring.size - 1], ring[0])
    and every i in 1..ring.size { is_step(ring[i - 1], ring[i]) }
}

// Leaves out the points where the line goes straight on.
pub fn corners_of(points: [Point]) -> Ring {
  proved require is_walk(points)
  claim every point: Point { draws_alike(result, points, point) }

  var corners = List<Point>()
  prove every point: Point { has_kept_up(corners, points, 0, point) } by { sets_out(points, point) }
  for i, at in points {
    invariant every point: Point { has_kept_up(corners, points, i, point) }

    (before, after) = (points[(i + points.size - 1) % points.size], points[(i + 1) % points.size])
    is_straight = (at.east - before.east) * (after.south - at.south)
      == (at.south - before.south) * (after.east - at.east)
    spec kept = corners
    if not is_straight { corners.push(at) }
    proof neighbors(points, i)
    proof straight_steps(before, at, after)
    prove every point: Point { has_kept_up(corners, points, i + 1, point) } by {
      keeps_up(kept, corners, points, i, point)
    }
  }

  prove every point: Point { draws_alike(corners, points, point) } by {
    closes(corners, points, point)
  }

  corners
}

pub spec fn draws_alike(corners: [Point], points: [Point], point: Point) -> Bool {
  winding(corners, point) == winding(points, point)
    and (misses(corners, point) or not misses(points, point))
}

// A square's center is at odd numbers of half squares.
pub spec fn is_center(point: Point) -> Bool {
  point.east.floor_mod(2) == 1 and point.south.floor_mod(2) == 1
}

pub spec fn column_of(point: Point) -> Int { point.east.floor_div(2) }

pub spec fn row_of(point: Point) -> Int { point.south.floor_div(2) }
