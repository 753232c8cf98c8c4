// Moves particles a minute at a time, 48 side by side in vector lanes.
//
// A particle's x, y and z are meters east and north of the vent, and above sea level. They're all
// that says what has become of it: it stops for good at the ground or the far edge.
//
// There are two ways to take steps, and they give the same bits. Creeping looks everything up in
// every step. Gliding looks up a corridor, and goes on for as long as no lane could get out of it.
part proofs/motion

import ./corridor { Corridor, drifts_alike, keeps_margin, sets_off }
import ./course {
  Course, burst, ceiling, last_below, segment_at, winds_are_within_stride, is_within_stride,
}
import ./noise { hash_of, level_nudges_are_small, nudged_east, nudged_north, nudged_up }
import ./rows {
  Lane, LaneSet, Row, Words, choose, greater, lanes, lanes_where, lesser, look_up, row_of, words_of,
}
import ./units { Minute, max_minutes }

// Particles of one grain size. A lane that's left as it starts is on the ground, and never moves.
pub data Packet {
  x: Row = [0.0; lanes],
  y: Row = [0.0; lanes],
  z: Row = [0.0; lanes],
  keys: Words = [0; lanes],    // Each chooses its particle's nudges, and has been folded.
  births: Words = [0; lanes],  // A particle waits in the column until this minute.
}

// The minutes in `start..end`, and the salts for all the minutes up to the one after those.
type Span { salts: [u32], start: Minute, end: Minute } where start <= end < salts.size

inline fn is_within(x: F32, y: F32, edge: F32) -> Bool {
  claim x.is_nan() or y.is_nan() or result == (x.abs() < edge and y.abs() < edge)

  greater(x.abs(), y.abs()) < edge
}

inline fn is_airborne(x: F32, y: F32, z: F32, edge: F32) -> Bool {
  (z > 0.0) & is_within(x, y, edge)
}

// Its lanes have the same particles as before, and those that had stopped haven't moved.
pub spec fn Packet.follows_from(self, before: Packet, edge: F32) -> Bool {
  @keys == before.keys and @births == before.births and every k in 0..lanes {
    is_airborne(before.x[k], before.y[k], before.z[k], edge)
      or identical((@x[k], @y[k], @z[k]), (before.x[k], before.y[k], before.z[k]))
  }
}

// One lane's x, y and z.
pub spec data Whereabouts { x: F32, y: F32, z: F32 }

pub spec fn Packet.whereabouts(self, k: Lane) -> Whereabouts { whereabouts_in(@x, @y, @z, k) }

spec fn whereabouts_in(x: Row, y: Row, z: Row, k: Lane) -> Whereabouts {
  Whereabouts { x: x[k], y: y[k], z: z[k] }
}

spec fn Whereabouts.is_airborne(self, edge: F32) -> Bool { is_airborne(@x, @y, @z, edge) }

// One step of one particle, with everything looked up afresh.
spec fn Whereabouts.after_step(self, course: Course, hash: u32) -> Whereabouts {
  Whereabouts {
    x: @x + nudged_east(course.east(@z), hash),
    y: @y + nudged_north(course.north(@z), hash),
    z: lesser(@z + nudged_up(course.up(@z), hash), F32(ceiling)),
  }
}

// Where a lane gets to by taking a step in each minute that it's airborne, from its birth on.
pub spec fn Packet.stepped(
  self,
  k: Lane,
  course: Course,
  salts: [u32],
  start: Int,
  end: Int,
) -> Whereabouts {
  opaque

  decreases max(end - start, 0)

  if not 0 <= start < end <= salts.size { return @whereabouts(k) }
  before = @stepped(k, course, salts, start, end - 1)
  if not before.is_airborne(course.edge) or @births[k] >= end { return before }
  before.after_step(course, hash_of(@keys[k], salts[end - 1]))
}

// Every lane is on just the bits that single steps would have taken it to.
pub spec fn Packet.is_stepped_from(
  self,
  before: Packet,
  course: Course,
  salts: [u32],
  start: Int,
  end: Int,
) -> Bool {
  @keys == before.keys and @births == before.births and every k in 0..lanes {
    identical(@whereabouts(k), before.stepped(k, course, salts, start, end))
  }
}

inline fn Packet.airborne_lanes(self, edge: F32) -> LaneSet {
  claim every k in 0..64 {
    has_bit(result, k) == (k < lanes and @whereabouts(k).is_airborne(edge))
  }

  lanes_where(k => is_airborne(@x[k], @y[k], @z[k], edge))
}

// Takes the steps for the minutes in `start..end`.
pub simd fn Packet.fly(edit self, course: Course, salts: [u32], start: Minute, end: Minute) {
  require end < salts.size
  claim @is_stepped_from(old self, course, salts, start, end)
  claim @follows_from(old self, course.edge)

  var earliest = u32(max_minutes)
  for k in 0..lanes { earliest = min(earliest, @births[k]) }

  var now: Minute = max(start, Int(earliest))
  proof all_wait(self, course, salts, start, min(now, end))
  while now < end and @airborne_lanes(course.edge) != 0 {
    invariant now >= start and @is_stepped_from(old self, course, salts, start, min(now, end))

    spec before = self
    var reached = @glide(course, Span { salts, start: now, end })
    if reached <= now {
      proof stands_still(self, before, course, salts, now)
      reached = min(now + burst, end)
      @creep(course, Span { salts, start: now, end: reached })
    }

    proof goes_on(old self, before, self, course, salts, start, now, reached)
    now = reached
  }

  proof if now < end { all_stopped(old self, self, course, salts, start, now, end) }
  prove every k in 0..lanes {
    (old self).whereabouts(k).is_airborne(course.edge)
      or identical(@whereabouts(k), (old self).whereabouts(k))
  } by {
    never_sets_off(old self, k, course, salts, start, end)
  }
}

simd fn Packet.creep(edit self, course: Course, span: Span) {
  claim @is_stepped_from(old self, course, span.salts, span.start, span.end)

  Course { layers, drifts, falls, edge, .. } = course
  var x = @x, y = @y, z = @z
  for minute in span.start..span.end {
    invariant every k in 0..lanes {
      identical(whereabouts_in(x, y, z, k), @stepped(k, course, span.salts, span.start, minute))
    }

    spec before = Packet { ..self, x, y, z }
    salt = span.salts[minute]
    hashes = words_of(k => hash_of(@keys[k], salt))
    segment = words_of(k => u32(segment_at(z[k])))
    layer = words_of(k => last_below(layers.floors, z[k]))
    next_z = row_of(k => {
      up = look_up(falls.base, segment[k]) + look_up(falls.slope, segment[k]) * z[k]
      lesser(z[k] + nudged_up(up, hashes[k]), F32(ceiling))
    })

    next_x = row_of(k => x[k] + nudged_east(look_up(drifts.east, layer[k]), hashes[k]))
    next_y = row_of(k => y[k] + nudged_north(look_up(drifts.north, layer[k]), hashes[k]))
    prove every k in 0..lanes {
      identical(
        whereabouts_in(next_x, next_y, next_z, k),
        before.whereabouts(k).after_step(course, hash_of(@keys[k], salt)),
      )
    }

    for k in 0..lanes {
      invariant every j in 0..lanes {
        identical(
          whereabouts_in(x, y, z, j),
          if j < k and before.whereabouts(j).is_airborne(edge) and @births[j] <= minute {
            whereabouts_in(next_x, next_y, next_z, j)
          } else {
            before.whereabouts(j)
          },
        )
      }

      moves = is_airborne(x[k], y[k], z[k], edge) & (@births[k] <= u32(minute))
      x[k] = choose(moves, next_x[k], x[k])
      y[k] = choose(moves, next_y[k], y[k])
      z[k] = choose(moves, next_z[k], z[k])
    }

    prove every k in 0..lanes {
      identical(whereabouts_in(x, y, z, k), @stepped(k, course, span.salts, span.start, minute + 1))
    } by {
      one_step(self, k, course, span.salts, span.start, minute)
    }
  }

  (@x, @y, @z) = (x, y, z)
}

// Goes as far as is safe by the cheapest kind of glide, and returns the minute that it reached.
// That may be the start, as in thin layers or a fast fall.
inline fn Packet.glide(edit self, course: Course, span: Span) -> Minute {
  claim span.start <= result <= span.end,
    @is_stepped_from(old self, course, span.salts, span.start, result)

  Span { start, end, .. } = span
  (edge, moving) = (course.edge, @airborne_lanes(course.edge))
  var corridor = Corridor.around(course, @z)
  inner_edge = edge - F32(burst) * course.stride
  near_edge = ~lanes_where(k => is_within(@x[k], @y[k], inner_edge))
  unborn = moving & lanes_where(k => @births[k] > u32(start))
  if moving & (unborn | near_edge | corridor.lanes_near_ground(@z)) != 0 {
    // Once they've all been born, a cheaper glide may do.
    part = Span { ..span, end: if unborn == 0 { end } else { min(start + burst, end) } }
    return @glide_along(corridor, course, part, has_two_segments: true, has_stops: true)
  }

  corridor.stay_off_ground(course)
  within_edge = Span { ..span, end: min(start + @steps_within_edge(course), end) }
  if moving & corridor.lanes_near_other_segment(@z) != 0 {
    return @glide_along(corridor, course, within_edge, has_two_segments: true, has_stops: false)
  }

  corridor.stay_in_segment(course, @z)
  @glide_along(corridor, course, within_edge, has_two_segments: false, has_stops: false)
}

// How many steps every airborne lane can take and still be short of the far edge.
inline fn Packet.steps_within_edge(self, course: Course) -> u32 {
  claim every k in 0..lanes {
    every count in 0..=result {
      if @whereabouts(k).is_airborne(course.edge) { @whereabouts(k).has_room(course, count) }
    }
  }

  (edge, per_stride) = (course.edge, 1.0 / course.stride)
  var steps = u32(max_minutes)
  for k in 0..lanes {
    invariant every j in 0..k {
      if @whereabouts(j).is_airborne(edge) { steps <= @whereabouts(j).steps_to_edge(course) }
    }

    room = (edge - greater(@x[k].abs(), @y[k].abs())) * per_stride
    limit = choose(is_airborne(@x[k], @y[k], @z[k], edge), room, F32(max_minutes))
    steps = min(steps, u32(limit.to_int_clamped(0, max_minutes)))
  }

  prove every k in 0..lanes {
    every count in 0..=steps {
      if @whereabouts(k).is_airborne(edge) { @whereabouts(k).has_room(course, count) }
    }
  } by {
    finds_room(@whereabouts(k), course, count)
  }

  steps
}

// Takes a burst of steps at a time, while all the airborne lanes are inside the corridor. Each call
// gets its own copy, without the work that its two flags rule out.
inline fn Packet.glide_along(
  edit self,
  corridor: Corridor,
  course: Course,
  span: Span,
  has_two_segments: Bool,
  has_stops: Bool,
) -> Minute {
  spec glide = Glide {
    packet: old self,
    corridor,
    course,
    salts: span.salts,
    start: span.start,
    end: span.end,
    has_two_segments,
    has_stops,
  }

  proved require every k in 0..lanes { glide.may_take(k) }
  claim span.start <= result <= span.end,
    @is_stepped_from(old self, course, span.salts, span.start, result)

  Span { salts, start, end } = span
  edge = course.edge
  var x = @x, y = @y, z = @z, hashes = words_of(k => hash_of(@keys[k], salts[start]))
  var moving = @airborne_lanes(edge), now = start
  prove every k in 0..lanes { glide.has_reached(k, whereabouts_in(x, y, z, k), start) } by {
    begins(glide, k)
  }

  while now < end and moving & ~corridor.lanes_inside(z) == 0 {
    invariant start <= now <= end
      and every k in 0..lanes { hashes[k] == hash_of(@keys[k], salts[now]) }
    invariant every k in 0..lanes { glide.has_reached(k, whereabouts_in(x, y, z, k), now) }
    invariant every k in 0..lanes {
      has_bit(moving, k) or not glide.is_moving(k, whereabouts_in(x, y, z, k))
    }

    next = min(now + burst, end)
    prove every k in 0..lanes { glide.has_margin(k, whereabouts_in(x, y, z, k), 0) } by {
      begins_burst(glide, k, whereabouts_in(x, y, z, k))
    }

    for minute in now..next {
      invariant every k in 0..lanes { hashes[k] == hash_of(@keys[k], salts[minute]) }
      invariant every k in 0..lanes { glide.has_reached(k, whereabouts_in(x, y, z, k), minute) }
      invariant every k in 0..lanes {
        glide.has_margin(k, whereabouts_in(x, y, z, k), minute - now)
      }

      spec before = Packet { ..self, x, y, z }

      // Hashes are made a minute ahead, so that no step waits for one.
      next_salt = salts[minute + 1]
      next_hashes = words_of(k => hash_of(@keys[k], next_salt))
      next_x = row_of(k => x[k] + nudged_east(corridor.east(k, z[k]), hashes[k]))
      next_y = row_of(k => y[k] + nudged_north(corridor.north(k, z[k]), hashes[k]))
      next_z = row_of(k => z[k] + nudged_up(corridor.up(k, z[k], has_two_segments), hashes[k]))
      hashes = next_hashes
      for k in 0..lanes {
        invariant every j in 0..lanes {
          identical(
            whereabouts_in(x, y, z, j),
            if j < k {
              glide.after_step(j, before.whereabouts(j), minute)
            } else {
              before.whereabouts(j)
            },
          )
        }

        moves =
          (not has_stops) | (is_airborne(x[k], y[k], z[k], edge) & (@births[k] <= u32(minute)))
        x[k] = choose(moves, next_x[k], x[k])
        y[k] = choose(moves, next_y[k], y[k])
        z[k] = choose(moves, next_z[k], z[k])
      }

      prove every k in 0..lanes {
        glide.has_reached(k, whereabouts_in(x, y, z, k), minute + 1)
          and glide.has_margin(k, whereabouts_in(x, y, z, k), minute + 1 - now)
      } by {
        glides_a_step(
          glide,
          k,
          before.whereabouts(k),
          whereabouts_in(x, y, z, k),
          minute,
          minute - now,
        )
      }
    }

    now = next
    if has_stops {
      moving = lanes_where(k => is_airborne(x[k], y[k], z[k], edge))
      if moving == 0 { break }
    }
  }

  // Lanes that had already stopped may have been carried along with the rest, so put them back.
  spec carried = Packet { ..self, x, y, z }
  for k in 0..lanes {
    moved = is_airborne(@x[k], @y[k], @z[k], edge)
    x[k] = choose(moved, x[k], @x[k])
    y[k] = choose(moved, y[k], @y[k])
    z[k] = choose(moved, z[k], @z[k])
  }

  prove every k in 0..lanes {
    identical(whereabouts_in(x, y, z, k), @stepped(k, course, salts, start, now))
  } by {
    ends(glide, k, carried.whereabouts(k), now)
  }

  (@x, @y, @z) = (x, y, z)
  now
}
