// Why the rings that are traced go once around each square of a region, and around no other.
//
// A corner links the borders that meet there. Of the links that cross the ray east from a square,
// those that leave the region and those that enter it take turns, so all but the first cancel out.
part of outline

// A region, placed on the map.
spec data Land { region: Region, origin: Int }

spec fn Land.has_square(self, column: Int, row: Int) -> Bool {
  opaque
  @region.includes(column - @origin, row - @origin)
}

// Whether it has the square whose center is here.
spec fn Land.has(self, east: Int, south: Int) -> Bool {
  @has_square(east.floor_div(2), south.floor_div(2))
}

spec fn Land.is_solid_around(self, center: Point) -> Bool {
  (column, row) = (column_of(center), row_of(center))
  @has_square(column, row)
    and not (@is_mixed(column, row)
      or @is_mixed(column + 1, row)
      or @is_mixed(column, row + 1)
      or @is_mixed(column + 1, row + 1))
}

// These are about the northwest corner of a square.
spec fn Land.has_around(self, column: Int, row: Int, around: [Bool; 4]) -> Bool {
  around[0] == @has_square(column - 1, row - 1)
    and around[1] == @has_square(column, row - 1)
    and around[2] == @has_square(column, row)
    and around[3] == @has_square(column - 1, row)
}

spec fn Land.is_mixed(self, column: Int, row: Int) -> Bool {
  @has_square(column - 1, row - 1) != @has_square(column, row - 1)
    or @has_square(column, row - 1) != @has_square(column, row)
    or @has_square(column, row) != @has_square(column - 1, row)
}

spec fn is_border(point: Point, column: Int, row: Int, i: Int) -> Bool {
  point.east == 2 * column + Int(i == 1) - Int(i == 3)
    and point.south == 2 * row + Int(i == 2) - Int(i == 0)
}

spec fn Land.has_nth(self, column: Int, row: Int, i: Int) -> Bool {
  @has_square(
    if i == 0 or i == 3 { column - 1 } else { column },
    if i <= 1 { row - 1 } else { row },
  )
}

// A line from the middle of a border keeps the region on its right. This gives the column and row
// of the corner that it comes to, and which of that corner's borders it comes in by.
spec fn Land.corner_after(self, from: Point) -> (Int, Int, Int) {
  (column, row) = (column_of(from), row_of(from))
  if from.east.floor_mod(2) == 0 {
    if @has_square(column - 1, row) { (column, row + 1, 0) } else { (column, row, 2) }
  } else {
    if @has_square(column, row - 1) { (column, row, 1) } else { (column + 1, row, 3) }
  }
}

spec fn Land.is_start(self, from: Point) -> Bool {
  (column, row, i) = @corner_after(from)
  is_border(from, column, row, i)
    and @has_nth(column, row, i)
    and not @has_nth(column, row, turned(i, 1))
}

spec fn turned(i: Int, by: Int) -> Int {
  if i + by >= 4 { i + by - 4 } else { i + by }
}

spec fn Land.is_link(self, from: Point, to: Point) -> Bool {
  opaque
  (column, row, i) = @corner_after(from)
  turns = if not @has_nth(column, row, turned(i, 3)) {
    3
  } else if not @has_nth(column, row, turned(i, 2)) {
    2
  } else {
    1
  }

  @is_start(from) and is_border(to, column, row, turned(i, turns))
}

spec fn Land.starts_before(self, from: Point, column: Int, row: Int) -> Bool {
  opaque
  (its_column, its_row, _) = @corner_after(from)
  @is_start(from) and (its_row < row or its_row == row and its_column < column)
}

spec fn all_crossings(links: Map<Point, Point>, point: Point) -> Int {
  links.entry_list().sum(link => crossing(link.key, link.value, point))
}

spec fn all_miss(links: Map<Point, Point>, center: Point) -> Bool {
  every from, to in links { not touches(from, to, center) }
}

// Each link is a step to where another begins, and no two end at the same point.
spec fn is_closed(links: Map<Point, Point>) -> Bool {
  (every from, to in links { is_step(from, to) and links.has(to) }) and every from, to in links {
    every other, end in links { end != to or other == from }
  }
}

spec fn Land.crossings_before(self, center: Point, column: Int, row: Int) -> Int {
  (x, y) = (column_of(center), row_of(center))
  if row > y + 1 { return Int(@has_square(x, y)) }
  if row == y + 1 and column > x {
    Int(@has_square(x, y)) - Int(@has_square(column - 1, y))
  } else {
    0
  }
}

// These are just the links at the corners that come before this one, row by row.
spec fn Land.is_linked_before(self, links: Map<Point, Point>, column: Int, row: Int) -> Bool {
  opaque
  (every from, to in links { @is_link(from, to) })
    and (every from: Point { links.has(from) == @starts_before(from, column, row) })
    and every center: Point {
      if is_center(center) {
        all_crossings(links, center) == @crossings_before(center, column, row)
      }
    }
}

proof fn next_row(land: Land, links: Map<Point, Point>, column: Int, row: Int) {
  require column > land.origin + land.region.side, land.is_linked_before(links, column, row)
  claim land.is_linked_before(links, land.origin, row + 1)

  unfold land.is_linked_before(links, column, row)
  prove every from: Point {
    land.starts_before(from, land.origin, row + 1) == land.starts_before(from, column, row)
  }
}

proof fn corner_bits(region: Region, index: Int, row: Int, k: Int) {
  spec here = word_in(region.words, region.side, index, row)
  spec west = word_in(region.words, region.side, index - 1, row)

  require index >= 0, 0 <= k < 64

  claim has_bit(here, k) == region.includes(64 * index + k, row)
  claim has_bit((here <<% 1) | (west >> 63), k) == region.includes(64 * index + k - 1, row)

  prove has_bit((here <<% 1) | (west >> 63), k)
    == if k == 0 { has_bit(west, 63) } else { has_bit(here, k - 1) }
}

spec fn border_at(point: Point, column: Int, row: Int) -> Int {
  claim 0 <= result < 4

  if point.south < 2 * row {
    0
  } else if point.east > 2 * column {
    1
  } else if point.south > 2 * row {
    2
  } else {
    3
  }
}

proof fn passes_over(
  land: Land,
  links: Map<Point, Point>,
  first: Int,
  from: Int,
  to: Int,
  row: Int,
) {
  require from <= to, land.is_linked_before(links, first + from, row)
  require every k in from..to { not land.is_mixed(first + k, row) }
  decreases to - from
  claim land.is_linked_before(links, first + to, row)

  if from < to { passes_over(land, links, first, from, to - 1, row) }
}

spec fn is_entry(around: [Bool; 4], i: Int) -> Bool {
  0 <= i < 4 and around[i] and not around[turned(i, 1)]
}

spec fn exit_for(around: [Bool; 4], i: Int) -> Int {
  require 0 <= i < 4

  turned(i, if not around[turned(i, 3)] { 3 } else if not around[turned(i, 2)] { 2 } else { 1 })
}

spec fn enters(from: Point, column: Int, row: Int, around: [Bool; 4], count: Int) -> Bool {
  i = border_at(from, column, row)
  is_border(from, column, row, i) and i < count and is_entry(around, i)
}

// What a corner's link from one border adds to the crossings of the ray from a square's center.
spec fn crossing_of(around: [Bool; 4], i: Int, count: Int) -> Int {
  if i < count and is_entry(around, i) { Int(i == 0) - Int(exit_for(around, i) == 0) } else { 0 }
}

spec fn crossings_added(
  center: Point,
  column: Int,
  row: Int,
  around: [Bool; 4],
  count: Int,
) -> Int {
  if row_of(center) != row - 1 or column_of(center) >= column { return 0 }
  crossing_of(around, 0, count)
    + crossing_of(around, 1, count)
    + crossing_of(around, 2, count)
    + crossing_of(around, 3, count)
}

// If a corner had no links before, it now has those for its first `count` borders.
spec fn has_added(
  before: Map<Point, Point>,
  after: Map<Point, Point>,
  column: Int,
  row: Int,
  around: [Bool; 4],
  count: Int,
) -> Bool {
  opaque
  if any from: Point { enters(from, column, row, around, 4) and before.has(from) } { return true }
  (every from: Point {
    after.has(from) == (before.has(from) or enters(from, column, row, around, count))
  })
    and (every from, to in after {
      before.get(from) == to
        or enters(from, column, row, around, count)
          and is_border(to, column, row, exit_for(around, border_at(from, column, row)))
    })
    and every center: Point {
      if is_center(center) {
        all_crossings(after, center)
          == all_crossings(before, center) + crossings_added(center, column, row, around, count)
      }
    }
}

proof fn adds_none(
  before: Map<Point, Point>,
  after: Map<Point, Point>,
  column: Int,
  row: Int,
  around: [Bool; 4],
  i: Int,
) {
  require has_added(before, after, column, row, around, i), not is_entry(around, i)
  claim has_added(before, after, column, row, around, i + 1)
}

proof fn adds_one(
  before: Map<Point, Point>,
  so_far: Map<Point, Point>,
  after: Map<Point, Point>,
  column: Int,
  row: Int,
  around: [Bool; 4],
  i: Int,
  from: Point,
  to: Point,
) {
  require has_added(before, so_far, column, row, around, i), is_entry(around, i)
  require is_border(from, column, row, i), is_border(to, column, row, exit_for(around, i))
  require every point: Point {
    after.get(point) == if point == from { to } else { so_far.get(point) }
  }

  require if not so_far.has(from) {
    every point: Point {
      all_crossings(after, point) == all_crossings(so_far, point) + crossing(from, to, point)
    }
  }

  claim has_added(before, after, column, row, around, i + 1)

  prove every point: Point {
    enters(point, column, row, around, i + 1)
      == (point == from or enters(point, column, row, around, i))
  }
}

proof fn after_linking(
  land: Land,
  before: Map<Point, Point>,
  after: Map<Point, Point>,
  column: Int,
  row: Int,
  around: [Bool; 4],
) {
  require land.is_linked_before(before, column, row), land.has_around(column, row, around)
  require has_added(before, after, column, row, around, 4)
  claim land.is_linked_before(after, column + 1, row)

  unfold land.is_linked_before(after, column + 1, row)
  prove every from: Point {
    land.starts_before(from, column + 1, row)
        == (land.starts_before(from, column, row) or enters(from, column, row, around, 4))
      and not (land.starts_before(from, column, row) and enters(from, column, row, around, 4))
  }

  prove every from, to in after {
    if enters(from, column, row, around, 4)
        and is_border(to, column, row, exit_for(around, border_at(from, column, row))) {
      land.is_link(from, to)
    }
  }
}

proof fn link_goes_on(land: Land, from: Point, to: Point) {
  require land.is_link(from, to)
  claim is_step(from, to), land.is_start(to)
}

proof fn links_never_merge(land: Land, from: Point, other: Point, to: Point) {
  require land.is_link(from, to), land.is_link(other, to)
  claim from == other
}

proof fn link_keeps_away(land: Land, from: Point, to: Point, center: Point) {
  require land.is_link(from, to), is_center(center), land.is_solid_around(center)
  claim not touches(from, to, center)
}

proof fn all_linked(land: Land, links: Map<Point, Point>) {
  spec end = land.origin + land.region.side + 1

  require land.is_linked_before(links, land.origin, end)

  claim is_closed(links)
  claim every center: Point {
    if is_center(center) {
      all_crossings(links, center) == Int(land.has(center.east, center.south))
    }
  }

  claim every center: Point {
    if is_center(center) and land.is_solid_around(center) { all_miss(links, center) }
  }

  prove every from: Point {
    land.starts_before(from, land.origin, end) == land.is_start(from)
  }

  prove every from, to in links { is_step(from, to) and land.is_start(to) } by {
    link_goes_on(land, from, to)
  }

  prove every from, to in links {
    every other, its_end in links {
      if its_end == to { other == from }
    }
  } by {
    links_never_merge(land, from, other, to)
  }

  prove every center: Point {
    if is_center(center) and land.is_solid_around(center) { all_miss(links, center) }
  } by {
    prove every from, to in links { not touches(from, to, center) } by {
      link_keeps_away(land, from, to, center)
    }
  }
}
