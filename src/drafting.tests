// Works out the advisory's shapes slowly, just as NOTES.md words them. It shares no code with the
// program, which has to match it exactly. Points are `(east, south)`.
import big { Integer }
import ./sheet { FromCorner }

// It's above 0 if the way from a through b to c turns clockwise.
fn turn(a: (Int, Int), b: (Int, Int), c: (Int, Int)) -> Int {
  (b.0 - a.0) * (c.1 - b.1) - (b.1 - a.1) * (c.0 - b.0)
}

fn blocks_apart(a: (Int, Int), b: (Int, Int)) -> Int { (a.0 - b.0).abs() + (a.1 - b.1).abs() }

// Wraps a string clockwise around the points, from the first corner.
pub fn wrap(points: [(Int, Int)]) -> List<(Int, Int)> {
  first = points.min_by(point => (point.1, point.0)) else panic("there are points")
  var corners: List<(Int, Int)> = [first]
  loop {
    at = corners[corners.size - 1]
    var next = at
    for point in points {
      bend = turn(at, next, point)
      if bend < 0 or bend == 0 and blocks_apart(at, point) > blocks_apart(at, next) { next = point }
    }

    if next == first { return corners }
    corners.push(next)
  }
}

// Two convex shapes share a point just when the differences between their points surround zero.
pub fn share_a_point(one: [(Int, Int)], other: [(Int, Int)]) -> Bool {
  gaps = wrap(one.flat_map(a => other.map(b => (a.0 - b.0, a.1 - b.1))))
  for i, gap in gaps {
    if turn(gap, gaps[(i + 1) % gaps.size], (0, 0)) < 0 { return false }
  }

  true
}

// The corners of a square, in km, with each of its sides moved out by 10 km.
pub fn enlarged(square: (Int, Int), km: Int) -> List<(Int, Int)> {
  (x, y) = (square.0 * km, square.1 * km)
  [(x - 10, y - 10), (x + km + 10, y - 10), (x + km + 10, y + km + 10), (x - 10, y + km + 10)]
}

pub fn hulls(squares: [(Int, Int)], km: Int) -> List<List<(Int, Int)>> {
  var clouds = squares.map(square => enlarged(square, km))
  while touching_pair(clouds) is some((i, j)) {
    other = clouds.remove(j)
    clouds[i] = wrap(clouds[i] + other)
  }

  clouds.sorted_by(cloud => (cloud[0].1, cloud[0].0))
}

fn touching_pair(clouds: [List<(Int, Int)>]) -> (Int, Int)? {
  for j in 0..clouds.size {
    for i in 0..j {
      if share_a_point(clouds[i], clouds[j]) { return (i, j) }
    }
  }

  none
}

// An exact fraction, whose `under` is above 0.
data Ratio { over: Integer, under: Integer }

fn Ratio.new(n: Int) -> Ratio {
  Ratio { over: Integer.from_int(n), under: Integer.from_int(1) }
}

fn Ratio.minus(self, other: Ratio) -> Ratio {
  Ratio { over: @over.mul(other.under).sub(other.over.mul(@under)), under: @under.mul(other.under) }
}

fn Ratio.times(self, other: Ratio) -> Ratio {
  Ratio { over: @over.mul(other.over), under: @under.mul(other.under) }
}

fn Ratio.compare(self, other: Ratio) -> Int { @minus(other).over.sign() }

fn Ratio.float(self) -> F64 {
  @over.divide_to_float(@under) else panic("it's near the map")
}

// A corner, and two points on the line that leaves it.
data Corner { x: Ratio, y: Ratio, a: (Int, Int), b: (Int, Int) }

pub fn polygon(hull: [(Int, Int)]) -> List<FromCorner> {
  var corners = List.filled_by(hull.size, i => {
    Corner { x: Ratio(hull[i].0), y: Ratio(hull[i].1), a: hull[i], b: hull[(i + 1) % hull.size] }
  })

  while corners.size > 7 { corners = from_first(with_one_less(corners)) }
  corners.map(corner => FromCorner { east: corner.x.float(), south: corner.y.float() })
}

fn with_one_less(corners: [Corner]) -> List<Corner> {
  n = corners.size
  var best: (Ratio, Int, Corner)? = none
  for i, from in corners {
    to = corners[(i + 1) % n]
    tip = crossing(corners[(i + n - 1) % n], to) else continue

    // It's twice the triangle's, and is below 0 if the tip is behind the side.
    area = tip.x.minus(from.x)
      .times(to.y.minus(from.y))
      .minus(tip.y.minus(from.y).times(to.x.minus(from.x)))
    if area.over.sign() <= 0 or best is some((least, _, _)) and area.compare(least) >= 0 {
      continue
    }

    best = (area, i, tip)
  }

  (_, dropped, joint) = best else panic("some side can go")
  List.filled_by(n - 2, i => corners[(dropped + 2 + i) % n]) + [joint]
}

// Where the lines that leave two corners cross.
fn crossing(first: Corner, second: Corner) -> Corner? {
  (near, far) = (turn(second.a, second.b, first.a), turn(second.a, second.b, first.b))
  if near == far { return none }
  scale = Ratio {
    over: Integer.from_int((near - far).sign()),
    under: Integer.from_int((near - far).abs()),
  }

  Corner {
    ..second,
    x: Ratio(first.b.0 * near - first.a.0 * far).times(scale),
    y: Ratio(first.b.1 * near - first.a.1 * far).times(scale),
  }
}

fn from_first(corners: [Corner]) -> List<Corner> {
  var first = 0
  for i, corner in corners {
    if (corner.y.compare(corners[first].y), corner.x.compare(corners[first].x)) < (0, 0) {
      first = i
    }
  }

  corners[first..] + corners[..first]
}

// Whether they have the same corners in the same order, each to within this many km.
pub fn are_alike(one: [FromCorner], other: [FromCorner], km: F64) -> Bool {
  if one.size != other.size { return false }
  for i, FromCorner { east, south } in one {
    if not (east - other[i].east).hypot(south - other[i].south) <= km { return false }
  }

  true
}
