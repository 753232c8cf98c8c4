// Moves particles a minute at a time, 48 side by side in vector lanes.
//
// Positions are meters east and north of the vent, and above sea level. A particle's position is
// all that says what has become of it: it stops for good at the ground or the edge of the map.
//
// There are two ways to take steps, and they give the same bits. Creeping looks everything up in
// every step. Gliding looks up a corridor, and goes on for as long as no lane could get out of it.
import ./corridor { Corridor }
import ./course { Course, burst, ceiling, last_below, segment_at }
import ./noise { hash_of, nudged_east, nudged_north, nudged_up }
import ./rows {
  LaneSet, Row, Words, choose, greater, lanes, lanes_where, lesser, look_up, row_of, words_of,
}
import ./units { Minute, max_minutes }

// Particles of one grain size. A lane that's left as it starts is on the ground, and never moves.
pub data Packet {
  x: Row = [0.0; lanes],
  y: Row = [0.0; lanes],
  z: Row = [0.0; lanes],
  keys: Words = [0; lanes],    // Each chooses its particle's nudges, and has been folded.
  births: Words = [0; lanes],  // A particle waits in the column until this minute.
}

// The minutes in `start..end`, and the salts for all the minutes up to the one after those.
type Span { salts: [u32], start: Minute, end: Minute } where start <= end < salts.size

pub inline fn is_on_map(x: F32, y: F32, edge: F32) -> Bool {
  claim x.is_nan() or y.is_nan() or result == (x.abs() < edge and y.abs() < edge)

  greater(x.abs(), y.abs()) < edge
}

inline fn is_airborne(x: F32, y: F32, z: F32, edge: F32) -> Bool {
  (z > 0.0) & is_on_map(x, y, edge)
}

// Its lanes have the same particles as before, and those that had landed or left haven't moved.
pub spec fn Packet.follows_from(self, before: Packet, edge: F32) -> Bool {
  @keys == before.keys and @births == before.births and every k in 0..lanes {
    is_airborne(before.x[k], before.y[k], before.z[k], edge)
      or identical((@x[k], @y[k], @z[k]), (before.x[k], before.y[k], before.z[k]))
  }
}

inline fn Packet.airborne_lanes(self, edge: F32) -> LaneSet {
  lanes_where(k => is_airborne(@x[k], @y[k], @z[k], edge))
}

// Takes the steps for the minutes in `start..end`.
pub simd fn Packet.fly(edit self, course: Course, salts: [u32], start: Minute, end: Minute) {
  require end < salts.size
  claim @follows_from(old self, course.edge)

  var earliest = u32(max_minutes)
  for k in 0..lanes { earliest = min(earliest, @births[k]) }

  var now: Minute = max(start, Int(earliest))
  while now < end and @airborne_lanes(course.edge) != 0 {
    invariant @follows_from(old self, course.edge)

    var reached = @glide(course, Span { salts, start: now, end })
    if reached <= now {
      reached = min(now + burst, end)
      @creep(course, Span { salts, start: now, end: reached })
    }

    now = reached
  }
}

simd fn Packet.creep(edit self, course: Course, span: Span) {
  claim @follows_from(old self, course.edge)

  Course { layers, segments, edge, .. } = course
  var x = @x, y = @y, z = @z
  for minute in span.start..span.end {
    invariant Packet { ..self, x, y, z }.follows_from(self, edge)

    salt = span.salts[minute]
    hashes = words_of(k => hash_of(@keys[k], salt))
    segment = words_of(k => u32(segment_at(z[k])))
    layer = words_of(k => last_below(layers.floors, z[k]))
    next_z = row_of(k => {
      up = look_up(segments.first, segment[k]) + look_up(segments.second, segment[k]) * z[k]
      lesser(z[k] + nudged_up(up, hashes[k]), F32(ceiling))
    })

    next_x = row_of(k => x[k] + nudged_east(look_up(layers.first, layer[k]), hashes[k]))
    next_y = row_of(k => y[k] + nudged_north(look_up(layers.second, layer[k]), hashes[k]))
    for k in 0..lanes {
      moves = is_airborne(x[k], y[k], z[k], edge) & (@births[k] <= u32(minute))
      x[k] = choose(moves, next_x[k], x[k])
      y[k] = choose(moves, next_y[k], y[k])
      z[k] = choose(moves, next_z[k], z[k])
    }
  }

  (@x, @y, @z) = (x, y, z)
}

// Goes as far as is safe by the cheapest kind of glide, and returns the minute that it reached.
// That may be the start, as in thin layers or a fast fall.
inline fn Packet.glide(edit self, course: Course, span: Span) -> Minute {
  claim @follows_from(old self, course.edge)

  Span { start, end, .. } = span
  (edge, moving) = (course.edge, @airborne_lanes(course.edge))
  var corridor = Corridor.around(course, @z)
  inner_edge = edge - F32(burst) * course.stride
  near_edge = ~lanes_where(k => is_on_map(@x[k], @y[k], inner_edge))
  unborn = moving & lanes_where(k => @births[k] > u32(start))
  if moving & (unborn | near_edge | corridor.lanes_near_ground(@z)) != 0 {
    // Once they've all been born, a cheaper glide may do.
    part = Span { ..span, end: if unborn == 0 { end } else { min(start + burst, end) } }
    return @glide_along(corridor, edge, part, has_two_segments: true, has_stops: true)
  }

  corridor.stay_off_ground(course)
  on_map = Span { ..span, end: min(start + @steps_on_map(course), end) }
  if moving & corridor.lanes_near_other_segment(@z) != 0 {
    return @glide_along(corridor, edge, on_map, has_two_segments: true, has_stops: false)
  }

  corridor.stay_in_segment(course, @z)
  @glide_along(corridor, edge, on_map, has_two_segments: false, has_stops: false)
}

// How many steps every airborne lane can take and still be on the map.
inline fn Packet.steps_on_map(self, course: Course) -> u32 {
  (edge, per_stride) = (course.edge, 1.0 / course.stride)
  var steps = u32(max_minutes)
  for k in 0..lanes {
    room = (edge - greater(@x[k].abs(), @y[k].abs())) * per_stride
    limit = choose(is_airborne(@x[k], @y[k], @z[k], edge), room, F32(max_minutes))
    steps = min(steps, u32(limit.to_int_clamped(0, max_minutes)))
  }

  steps
}

// Takes a burst of steps at a time, while all the airborne lanes are inside the corridor. Each call
// gets its own copy, without the work that its two flags rule out.
inline fn Packet.glide_along(
  edit self,
  corridor: Corridor,
  edge: F32,
  span: Span,
  has_two_segments: Bool,
  has_stops: Bool,
) -> Minute {
  claim @follows_from(old self, edge)

  Span { salts, start, end } = span
  var x = @x, y = @y, z = @z, hashes = words_of(k => hash_of(@keys[k], salts[start]))
  var moving = @airborne_lanes(edge), now = start
  while now < end and moving & ~corridor.lanes_inside(z) == 0 {
    next = min(now + burst, end)
    for minute in now..next {
      // Hashes are made a minute ahead, so that no step waits for one.
      next_salt = salts[minute + 1]
      next_hashes = words_of(k => hash_of(@keys[k], next_salt))
      next_x = row_of(k => x[k] + nudged_east(corridor.east(k, z[k]), hashes[k]))
      next_y = row_of(k => y[k] + nudged_north(corridor.north(k, z[k]), hashes[k]))
      next_z = row_of(k => z[k] + nudged_up(corridor.up(k, z[k], has_two_segments), hashes[k]))
      hashes = next_hashes
      for k in 0..lanes {
        moves =
          (not has_stops) | (is_airborne(x[k], y[k], z[k], edge) & (@births[k] <= u32(minute)))
        x[k] = choose(moves, next_x[k], x[k])
        y[k] = choose(moves, next_y[k], y[k])
        z[k] = choose(moves, next_z[k], z[k])
      }
    }

    now = next
    if has_stops {
      moving = lanes_where(k => is_airborne(x[k], y[k], z[k], edge))
      if moving == 0 { break }
    }
  }

  // Lanes that had already stopped may have been carried along with the rest, so put them back.
  for k in 0..lanes {
    moved = is_airborne(@x[k], @y[k], @z[k], edge)
    x[k] = choose(moved, x[k], @x[k])
    y[k] = choose(moved, y[k], @y[k])
    z[k] = choose(moved, z[k], @z[k])
  }

  (@x, @y, @z) = (x, y, z)
  now
}
