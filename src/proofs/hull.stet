// Why a chain has all its spots on its right, and leaves out none that stick out.
part of hull

// Whether a step goes on in reading order, or against it if `is_down` is false. It may be nothing.
spec fn is_onward(east: Int, south: Int, is_down: Bool) -> Bool {
  if is_down {
    south > 0 or south == 0 and east >= 0
  } else {
    south < 0 or south == 0 and east <= 0
  }
}

spec fn precedes(a: Spot, b: Spot, is_down: Bool) -> Bool {
  not is_onward(a.east - b.east, a.south - b.south, is_down)
}

spec fn are_in_order(spots: [Spot], is_down: Bool) -> Bool {
  every j in 0..spots.size {
    every i in 0..j { precedes(spots[i], spots[j], is_down) }
  }
}

spec fn is_fenced(corners: [Spot], spots: [Spot]) -> Bool {
  every i in 1..corners.size { Side { from: corners[i - 1], to: corners[i] }.bounds(spots) }
}

spec fn is_clockwise(u: Side, v: Side) -> Bool {
  (u.to.east - u.from.east) * (v.to.south - v.from.south)
      - (u.to.south - u.from.south) * (v.to.east - v.from.east)
    >= 0
}

// Among sides that all go onward, being clockwise of another is transitive.
proof fn sides_add_up(u: Side, v: Side, w: Side, is_down: Bool) {
  require not precedes(u.to, u.from, is_down), precedes(v.from, v.to, is_down)
  require not precedes(w.to, w.from, is_down), is_clockwise(u, v), is_clockwise(v, w)
  claim is_clockwise(u, w)
}

spec fn line(from: Spot, to: Spot) -> Side { Side { from, to } }

proof fn turned_around(a: Spot, b: Spot, c: Spot) {
  claim line(a, b).admits(c) == (depth_of(line(a, b), c) >= 0)
  claim line(a, c).admits(b) == (depth_of(line(a, b), c) <= 0)
}

proof fn admits_its_ends(a: Spot, b: Spot) { claim line(a, b).admits(a), line(a, b).admits(b) }

// Going straight from a to c, and not through b, loses no spot from a on.
proof fn shortcut_admits(a: Spot, b: Spot, c: Spot, spot: Spot, is_down: Bool) {
  require precedes(a, b, is_down),
    precedes(b, c, is_down),
    line(a, c).admits(b),
    line(a, b).admits(spot)
  claim precedes(spot, a, is_down) or line(a, c).admits(spot)

  if not precedes(spot, a, is_down) { sides_add_up(line(a, c), line(a, b), line(a, spot), is_down) }
}

// Nor can an onward side cut off b without cutting off a or c.
proof fn skipped_is_admitted(a: Spot, b: Spot, c: Spot, side: Side, is_down: Bool) {
  require precedes(a, b, is_down), precedes(b, c, is_down), line(a, c).admits(b)
  claim if not precedes(side.to, side.from, is_down) and side.admits(a) and side.admits(c) {
    side.admits(b)
  }

  if not precedes(side.to, side.from, is_down) {
    if is_clockwise(side, line(a, c)) {
      sides_add_up(side, line(a, c), line(a, b), is_down)
    } else {
      sides_add_up(line(b, c), line(a, c), side, is_down)
    }
  }
}

// Turning right at b loses no spot before b.
proof fn new_side_admits(a: Spot, b: Spot, c: Spot, spot: Spot, is_down: Bool) {
  require precedes(a, b, is_down),
    precedes(b, c, is_down),
    line(a, b).admits(c),
    line(a, b).admits(spot)
  claim if precedes(spot, b, is_down) { line(b, c).admits(spot) }

  if precedes(spot, b, is_down) { sides_add_up(line(spot, b), line(a, b), line(b, c), is_down) }
}

// Nor does it cross an earlier side.
proof fn old_side_admits(side: Side, b: Spot, c: Spot, is_down: Bool) {
  require precedes(side.from, side.to, is_down),
    precedes(side.to, b, is_down),
    precedes(b, c, is_down)
  require side.admits(b), line(b, c).admits(side.to)
  claim side.admits(c)

  sides_add_up(side, line(side.to, b), line(side.to, c), is_down)
}

// The corners are a chain for the spots that are done, but for a last side that will end at `next`.
spec fn is_ready_for(corners: [Spot], done: [Spot], next: Spot, is_down: Bool) -> Bool {
  opaque
  if done.size == 0 { return corners.size == 0 }
  corners.size > 0
    and corners[0] == done[0]
    and are_in_order(corners, is_down)
    and (every corner in corners { done.has(corner) })
    and is_fenced(corners, done)
    and (every spot in done {
      not precedes(spot, done[0], is_down)
        and precedes(spot, next, is_down)
        and (precedes(spot, corners[corners.size - 1], is_down)
          or line(corners[corners.size - 1], next).admits(spot))
    })
    and every side: Side {
      if not precedes(side.to, side.from, is_down) and side.bounds(corners) and side.admits(next) {
        side.bounds(done)
      }
    }
}

// The corners are some of the spots, from first to last. All the spots are on their right, and on
// that of any onward side that has the corners there.
spec fn is_chain_of(corners: [Spot], spots: [Spot], is_down: Bool) -> Bool {
  opaque
  if spots.size == 0 { return corners.size == 0 }
  corners.size > 0
    and corners[0] == spots[0]
    and corners[corners.size - 1] == spots[spots.size - 1]
    and are_in_order(corners, is_down)
    and (every corner in corners { spots.has(corner) })
    and is_fenced(corners, spots)
    and every side: Side {
      if not precedes(side.to, side.from, is_down) and side.bounds(corners) { side.bounds(spots) }
    }
}

proof fn after_popping(corners: [Spot], done: [Spot], next: Spot, is_down: Bool) {
  require corners.size >= 2, is_ready_for(corners, done, next, is_down)
  require depth_of(line(corners[corners.size - 2], corners[corners.size - 1]), next) <= 0
  claim is_ready_for(corners[..corners.size - 1], done, next, is_down)

  (a, b) = (corners[corners.size - 2], corners[corners.size - 1])
  turned_around(a, b, next)
  prove every spot in done { precedes(spot, a, is_down) or line(a, next).admits(spot) } by {
    shortcut_admits(a, b, next, spot, is_down)
  }

  prove every side: Side {
    if not precedes(side.to, side.from, is_down)
        and side.bounds(corners[..corners.size - 1])
        and side.admits(next) {
      side.bounds(corners)
    }
  } by {
    skipped_is_admitted(a, b, next, side, is_down)
  }
}

proof fn after_pushing(corners: [Spot], done: [Spot], next: Spot, is_down: Bool) {
  require is_ready_for(corners, done, next, is_down)
  require corners.size < 2
    or depth_of(line(corners[corners.size - 2], corners[corners.size - 1]), next) > 0
  claim is_chain_of(corners + [next], done + [next], is_down)

  if corners.last() is some(b) {
    admits_its_ends(b, next)
    if corners.size >= 2 {
      a = corners[corners.size - 2]
      turned_around(a, b, next)
      prove every spot in done { line(b, next).admits(spot) } by {
        new_side_admits(a, b, next, spot, is_down)
      }

      prove every i in 1..corners.size - 1 { line(corners[i - 1], corners[i]).admits(next) } by {
        old_side_admits(line(corners[i - 1], corners[i]), b, next, is_down)
      }
    }
  }
}

proof fn chains_close(down: [Spot], up: [Spot], spots: [Spot]) {
  require down.size + up.size > 2, are_in_order(spots, true)
  require is_chain_of(down, spots, true), is_chain_of(up, spots.reversed(), false)
  claim down.size >= 2, up.size >= 2
  claim is_convex(down[..down.size - 1] + up[..up.size - 1])
  claim takes_in(down[..down.size - 1] + up[..up.size - 1], spots)

  prove down.size >= 2 and up.size >= 2

  corners = down[..down.size - 1] + up[..up.size - 1]
  prove every corner in corners { spots.has(corner) }
  prove every i in 0..corners.size { side_of(corners, i).bounds(spots) }
}

pub proof fn clears_part(
  side: Side,
  left: Int,
  top: Int,
  right: Int,
  bottom: Int,
  from: Int,
  to: Int,
) {
  require left <= from <= to <= right
  claim if side.clears(left, top, right, bottom) { side.clears(from, top, to, bottom) }
}
