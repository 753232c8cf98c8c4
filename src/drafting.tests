// Works out the advisory's shapes slowly, just as NOTES.md words them. It shares no code with the
// program, which has to match it exactly. Points are `(east, south)`.

// It's above 0 if the way from a through b to c turns clockwise.
fn turn(a: (Int, Int), b: (Int, Int), c: (Int, Int)) -> Int {
  (b.0 - a.0) * (c.1 - b.1) - (b.1 - a.1) * (c.0 - b.0)
}

fn blocks_apart(a: (Int, Int), b: (Int, Int)) -> Int { (a.0 - b.0).abs() + (a.1 - b.1).abs() }

// Wraps a string clockwise around the points, from the first corner.
pub fn wrap(points: [(Int, Int)]) -> List<(Int, Int)> {
  first = points.min_by(point => (point.1, point.0)) else panic("there are points")
  var corners: List<(Int, Int)> = [first]
  loop {
    at = corners[corners.size - 1]
    var next = at
    for point in points {
      bend = turn(at, next, point)
      if bend < 0 or bend == 0 and blocks_apart(at, point) > blocks_apart(at, next) { next = point }
    }

    if next == first { return corners }
    corners.push(next)
  }
}

// Two convex shapes share a point just when the differences between their points surround zero.
pub fn share_a_point(one: [(Int, Int)], other: [(Int, Int)]) -> Bool {
  gaps = wrap(one.flat_map(a => other.map(b => (a.0 - b.0, a.1 - b.1))))
  for i, gap in gaps {
    if turn(gap, gaps[(i + 1) % gaps.size], (0, 0)) < 0 { return false }
  }

  true
}

// The corners of a square, in km, with each of its sides moved out by 10 km.
pub fn enlarged(square: (Int, Int), km: Int) -> List<(Int, Int)> {
  (x, y) = (square.0 * km, square.1 * km)
  [(x - 10, y - 10), (x + km + 10, y - 10), (x + km + 10, y + km + 10), (x - 10, y + km + 10)]
}

pub fn hulls(squares: [(Int, Int)], km: Int) -> List<List<(Int, Int)>> {
  var clouds = squares.map(square => enlarged(square, km))
  while touching_pair(clouds) is some((i, j)) {
    other = clouds.remove(j)
    clouds[i] = wrap(clouds[i] + other)
  }

  clouds.sorted_by(cloud => (cloud[0].1, cloud[0].0))
}

fn touching_pair(clouds: [List<(Int, Int)>]) -> (Int, Int)? {
  for j in 0..clouds.size {
    for i in 0..j {
      if share_a_point(clouds[i], clouds[j]) { return (i, j) }
    }
  }

  none
}
