// Why leaving out a ring's straight points draws the same shape.
part of shapes

// What stays the same along a line that runs east, south, southeast or southwest.
spec fn offset(point: Point, way: Int) -> Int {
  if way == 0 {
    point.south
  } else if way == 1 {
    point.east
  } else if way == 2 {
    point.east - point.south
  } else {
    point.east + point.south
  }
}

spec fn way_of(from: Point, to: Point) -> Int {
  if from.south == to.south {
    0
  } else if from.east == to.east {
    1
  } else if offset(from, 2) == offset(to, 2) {
    2
  } else {
    3
  }
}

spec fn in_line(a: Point, b: Point, way: Int) -> Bool { offset(a, way) == offset(b, way) }

// On such a line, `crossing` and `touches` need no products.
proof fn along(from: Point, to: Point, way: Int, point: Point) {
  require in_line(from, to, way)
  claim crossing(from, to, point)
    == if offset(from, way) > offset(point, way) {
      Int(to.south > point.south) - Int(from.south > point.south)
    } else {
      0
    }

  claim if touches(from, to, point) { is_alongside(from, to, point) and is_close(from, way, point) }
  claim if is_alongside(from, to, point) and is_close(from, way, point) { touches(from, to, point) }

  (east, south, gap) =
    (to.east - from.east, to.south - from.south, offset(from, way) - offset(point, way))
  if way == 0 {} else {
    prove side_of(from, to, point) == south * gap
    scaled(south, gap)
  }
}

spec fn is_close(from: Point, way: Int, point: Point) -> Bool {
  (offset(from, way) - offset(point, way)).abs() <= if way == 0 or way == 1 { 1 } else { 2 }
}

proof fn scaled(length: Int, gap: Int) {
  claim (length * gap > 0) == (length > 0 and gap > 0 or length < 0 and gap < 0)
  claim (length * gap < 0) == (length > 0 and gap < 0 or length < 0 and gap > 0)
  claim ((length * gap).abs() <= length.abs()) == (length == 0 or gap.abs() <= 1)
  claim ((length * gap).abs() <= 2 * length.abs()) == (length == 0 or gap.abs() <= 2)
}

proof fn straight_on(a: Point, b: Point, c: Point, way: Int, point: Point) {
  require in_line(a, b, way), in_line(b, c, way)
  claim crossing(a, c, point) == crossing(a, b, point) + crossing(b, c, point)
  claim if touches(a, c, point) { touches(a, b, point) or touches(b, c, point) }

  along(a, b, way, point)
  along(b, c, way, point)
  along(a, c, way, point)
}

proof fn straight_steps(a: Point, b: Point, c: Point) {
  require is_step(a, b), is_step(b, c)
  claim ((b.east - a.east) * (c.south - b.south) == (b.south - a.south) * (c.east - b.east))
    == (way_of(a, b) == way_of(b, c))
}

// The ring's point after `i` steps.
spec fn reached(points: [Point], i: Int) -> Point {
  require 0 <= i <= points.size, points.size > 0

  if i == points.size { points[0] } else { points[i] }
}

// The way that the step which ends there goes.
spec fn way_into(points: [Point], i: Int) -> Int {
  require 0 <= i <= points.size, points.size > 0

  way_of(points[if i == 0 { points.size - 1 } else { i - 1 }], reached(points, i))
}

proof fn neighbors(points: [Point], i: Int) {
  require 0 <= i < points.size, is_walk(points)
  claim (i + points.size - 1) % points.size == if i == 0 { points.size - 1 } else { i - 1 }
  claim (i + 1) % points.size == if i + 1 == points.size { 0 } else { i + 1 }
}

spec fn crossings_by(points: [Point], i: Int, point: Point) -> Int {
  require 0 <= i <= points.size

  if i == points.size { winding(points, point) } else { crossings(points[..i + 1], point) }
}

// A path from the first point, through the corners so far, to where `i` steps have got to, draws
// what those steps do. It begins and ends with a straight run.
spec fn has_kept_up(corners: [Point], points: [Point], i: Int, point: Point) -> Bool {
  opaque
  if not (0 <= i <= points.size and points.size > 0) { return false }
  (start, end) = (points[0], reached(points, i))
  if corners.size == 0 {
    return way_into(points, i) == way_into(points, 0)
      and in_line(start, end, way_into(points, 0))
      and crossing(start, end, point) == crossings_by(points, i, point)
      and not (misses(points, point) and touches(start, end, point))
  }

  (first, last) = (corners[0], corners[corners.size - 1])
  in_line(start, first, way_into(points, 0))
    and in_line(last, end, way_into(points, i))
    and crossing(start, first, point) + crossings(corners, point) + crossing(last, end, point)
      == crossings_by(points, i, point)
    and (not misses(points, point)
      or path_misses(corners, point)
        and not touches(start, first, point)
        and not touches(last, end, point))
}

proof fn sets_out(points: [Point], point: Point) {
  require is_walk(points)
  claim has_kept_up([], points, 0, point)
}

proof fn keeps_up(before: [Point], after: [Point], points: [Point], i: Int, point: Point) {
  require 0 <= i < points.size, is_walk(points), has_kept_up(before, points, i, point)
  require after
    == if way_into(points, i) == way_into(points, i + 1) { before } else { before + [points[i]] }
  claim has_kept_up(after, points, i + 1, point)

  (at, next) = (points[i], reached(points, i + 1))
  if way_into(points, i) == way_into(points, i + 1) {
    straight_on(before.last() else points[0], at, next, way_into(points, i), point)
  }
}

proof fn closes(corners: [Point], points: [Point], point: Point) {
  require is_walk(points), has_kept_up(corners, points, points.size, point)
  claim draws_alike(corners, points, point)

  if corners.last() is some(last) {
    straight_on(last, points[0], corners[0], way_into(points, 0), point)
  }
}
