// Draws outlines around a set of the map's squares.
part proofs/region, proofs/tracing

import masks
import ./shapes {
  Point, Ring, column_of, corners_of, crossing, crossings, encloses, is_center, is_step, is_walk,
  misses, path_misses, row_of, surrounds, touches, winding,
}

// Some squares of a map, which has `side` rows of `side` each. A row has a bit for each square,
// from the lowest bit of its first word, and at least one more that's never set.
pub type Region { pub readonly side: Size, words: List<u64> }
  claim @words.size == @side * (@side / 64 + 1)
  claim every column: Int {
    every row in 0..@side {
      if column >= @side { not bit_in(@words, @side, column, row) }
    }
  }

spec fn word_in(words: [u64], side: Int, index: Int, row: Int) -> u64 {
  if 0 <= index <= side / 64 and 0 <= row < side {
    words.get(row * (side / 64 + 1) + index) else 0
  } else {
    0
  }
}

spec fn bit_in(words: [u64], side: Int, column: Int, row: Int) -> Bool {
  column >= 0 and has_bit(word_in(words, side, column / 64, row), column % 64)
}

// What claims say in place of `has`.
pub spec fn Region.includes(self, column: Int, row: Int) -> Bool {
  bit_in(@words, @side, column, row)
}

pub fn Region.new(side: Size) -> Region {
  claim result.side == side
  claim every column: Int {
    every row: Int { not result.includes(column, row) }
  }

  Region { side, words: List.filled(side * (side / 64 + 1), 0) }
}

fn Region.words_per_row(self) -> Int { @side / 64 + 1 }

// Nothing beyond the map is in the region.
fn Region.word(self, index: Int, row: Int) -> u64 {
  claim result == word_in(@words, @side, index, row)

  is_on_map = 0 <= index < @words_per_row() and 0 <= row < @side
  if is_on_map { @words[row * @words_per_row() + index] } else { 0 }
}

pub fn Region.has(self, column: Int, row: Int) -> Bool {
  claim result == @includes(column, row)

  column >= 0 and is_set(@word(column / 64, row), column % 64)
}

fn is_set(word: u64, bit: Int) -> Bool { (word >> bit) & 1 == 1 }

// Adds a square for each set bit, counting east from `column`. They have to be in one word.
pub fn Region.add(edit self, column: Size, row: Size, bits: u64 = 1) {
  require row < @side, 64 - bits.leading_zeros() <= min(@side - column, 64 - column % 64)
  claim @side == old @side
  claim every x: Int {
    every y: Int {
      @includes(x, y) == ((old self).includes(x, y) or y == row and has_bit(bits, x - column))
    }
  }

  spec before = @words
  @words[row * @words_per_row() + column / 64] |= bits << (column % 64)
  proof after_adding(before, @words, @side, column, row, bits)
}

pub fn Region.count(self) -> Int { @words.sum(word => word.count_ones()) }

pub fn Region.is_empty(self) -> Bool {
  claim result == every column: Int {
    every row: Int { not @includes(column, row) }
  }

  if @words.find_where(word => word != 0) is some(at) {
    proof word_has_square(self, at)
    return false
  }

  true
}

// Returns rings that pass halfway between the squares in the region and those outside it. These cut
// off the region's corners, so they suit shading, but not a warning.
pub fn Region.trace(self) -> List<Ring> {
  claim every center: Point {
    if is_center(center) {
      surrounds(result, center) == @includes(column_of(center), row_of(center))
    }
  }

  @trace_from(0)
}

// Returns rings that have every square of the region wholly inside, with about a square to spare.
// They may go past the edge of the map.
pub fn Region.enclose(self) -> List<Ring> {
  claim @is_outlined_by(result)

  @grown().trace_from(-1)
}

// Each of its squares is wholly inside the rings, and they surround only those and their neighbors.
pub spec fn Region.is_outlined_by(self, rings: [Ring]) -> Bool {
  every center: Point {
    if is_center(center) {
      surrounds(rings, center) == @is_near(column_of(center), row_of(center))
        and (not @includes(column_of(center), row_of(center)) or encloses(rings, center))
    }
  }
}

// Returns the squares that are in the region or touch it, on a map with one more on every side.
fn Region.grown(self) -> Region {
  claim result.side == @side + 2
  claim every x: Int {
    every y: Int { result.includes(x, y) == @is_near(x - 1, y - 1) }
  }

  (side, across) = (@side + 2, (@side + 2) / 64 + 1)
  words = List.filled_by(side * across, at => @grown_word(at % across, at / across))
  prove every x: Int {
    every y: Int { bit_in(words, side, x, y) == @is_near(x - 1, y - 1) }
  } by {
    grown_bit(self, words, x, y)
  }

  Region { side, words }
}

inline fn Region.grown_word(self, index: Size, row: Size) -> u64 {
  claim result == grown_word_of(self, index, row)

  here = @word(index, row) | @word(index, row - 1) | @word(index, row - 2)
  west = @word(index - 1, row) | @word(index - 1, row - 1) | @word(index - 1, row - 2)
  here | (here <<% 1) | (here <<% 2) | (west >> 63) | (west >> 62)
}

// Whether the region has this square or one of the eight around it.
pub spec fn Region.is_near(self, column: Int, row: Int) -> Bool {
  is_near_in_column(self, column - 1, row)
    or is_near_in_column(self, column, row)
    or is_near_in_column(self, column + 1, row)
}

spec fn is_near_in_column(region: Region, column: Int, row: Int) -> Bool {
  region.includes(column, row - 1)
    or region.includes(column, row)
    or region.includes(column, row + 1)
}

// This is marching squares, for a region whose first column and row are at `origin` on the map.
fn Region.trace_from(self, origin: Int) -> List<Ring> {
  spec land = Land { region: self, origin }
  claim every center: Point {
    if is_center(center) {
      surrounds(result, center) == land.has(center.east, center.south)
        and (not land.is_solid_around(center) or encloses(result, center))
    }
  }

  next = @links(origin)
  proof all_linked(land, next)
  rings_of(next)
}

// Says where a line goes next from the middle of each border that the region has.
fn Region.links(self, origin: Int) -> Map<Point, Point> {
  spec land = Land { region: self, origin }
  claim land.is_linked_before(result, origin, origin + @side + 1)

  var next = Map<Point, Point>()
  for row in 0..@side + 1 {
    // Corners are linked in reading order.
    invariant land.is_linked_before(next, origin, origin + row)

    for index in 0..@words_per_row() { @link_corners(edit next, origin, index, row) }
    proof next_row(land, next, origin + 64 * @words_per_row(), origin + row)
  }

  next
}

// Links the borders around the northwest corners of a word's squares.
inline fn Region.link_corners(
  self,
  edit next: Map<Point, Point>,
  origin: Int,
  index: Size,
  row: Size,
) {
  spec land = Land { region: self, origin }
  spec first = origin + 64 * index
  proved require land.is_linked_before(next, first, origin + row)
  claim land.is_linked_before(next, first + 64, origin + row)

  // These are the four squares that meet at each of 64 corners, clockwise from the northwest.
  (north, south) = (@word(index, row - 1), @word(index, row))
  northwest = (north <<% 1) | (@word(index - 1, row - 1) >> 63)
  southwest = (south <<% 1) | (@word(index - 1, row) >> 63)
  var mixed = (northwest ^ north) | (north ^ south) | (south ^ southwest)
  prove every k in 0..64 {
    has_bit(northwest, k) == land.has_square(first + k - 1, origin + row - 1)
      and has_bit(north, k) == land.has_square(first + k, origin + row - 1)
      and has_bit(south, k) == land.has_square(first + k, origin + row)
      and has_bit(southwest, k) == land.has_square(first + k - 1, origin + row)
  } by {
    corner_bits(self, index, row - 1, k)
    corner_bits(self, index, row, k)
  }

  spec var done = 0
  while mixed != 0 {
    invariant 0 <= done <= 64 and land.is_linked_before(next, first + done, origin + row)
    invariant every k in 0..64 {
      has_bit(mixed, k) == (k >= done and land.is_mixed(first + k, origin + row))
    }

    bit = masks.first_set_bit(mixed)
    proof passes_over(land, next, first, done, bit, origin + row)
    mixed = masks.clear_first_set_bit(mixed)
    around = [
      is_set(northwest, bit),
      is_set(north, bit),
      is_set(south, bit),
      is_set(southwest, bit),
    ]
    spec before = next
    link_borders(edit next, origin + 64 * index + bit, origin + row, around)
    proof after_linking(land, before, next, first + bit, origin + row, around)
    spec done = bit + 1
  }

  proof passes_over(land, next, first, done, 64, origin + row)
}

// A line comes in after the last square of a run that's inside, and leaves before its first.
fn link_borders(edit next: Map<Point, Point>, column: Int, row: Int, around: [Bool; 4]) {
  claim has_added(old next, next, column, row, around, 4)

  spec before = next
  for i in 0..4 {
    spec so_far = next
    if not around[i] or around[(i + 1) % 4] {
      proof adds_none(before, next, column, row, around, i)
      continue
    }

    // It leaves by the border before the run's first square.
    exit = if not around[(i + 3) % 4] {
      i + 3
    } else if not around[(i + 2) % 4] {
      i + 2
    } else {
      i + 1
    }

    (from, to) = (border(column, row, i), border(column, row, exit % 4))
    next[from] = to
    proof adds_one(before, so_far, next, column, row, around, i, from, to)
  }
}

// The middle of the border that follows the i-th square around a corner.
fn border(column: Int, row: Int, i: Int) -> Point {
  claim is_border(result, column, row, i)

  (east, south) = [(0, -1), (1, 0), (0, 1), (-1, 0)][i]
  Point { east: 2 * column + east, south: 2 * row + south }
}

// Follows the links around each ring.
fn rings_of(take links: Map<Point, Point>) -> List<Ring> {
  proved require is_closed(links)
  claim every point: Point {
    result.sum(ring => winding(ring, point)) == all_crossings(links, point)
  }

  claim every point: Point {
    if all_miss(links, point) {
      every ring in result { misses(ring, point) }
    }
  }

  spec all = links
  var next = links, rings = List<Ring>()
  starts = next.keys()
  for i, start in starts {
    // Taking out a whole ring leaves only whole rings.
    invariant is_closed(next)
    invariant every from, to in next { all.get(from) == to }
    invariant every j in 0..i { not next.has(starts[j]) }
    invariant every point: Point {
      rings.sum(ring => winding(ring, point)) + all_crossings(next, point)
        == all_crossings(all, point)
    }

    invariant every point: Point {
      if all_miss(all, point) {
        every ring in rings { misses(ring, point) }
      }
    }

    if next.has(start) { rings.push(corners_of(take_ring(edit next, start))) }
  }

  prove every from, _ in next { starts.has(from) }
  prove next.size == 0
  rings
}

// Removes the links of one ring, and returns its points.
fn take_ring(edit next: Map<Point, Point>, start: Point) -> List<Point> {
  proved require is_closed(next), next.has(start)
  claim is_closed(next), not next.has(start), is_walk(result)
  claim every from, to in next { (old next).get(from) == to }
  claim every point: Point {
    winding(result, point) + all_crossings(next, point) == all_crossings(old next, point)
  }

  claim every point: Point {
    if all_miss(old next, point) { misses(result, point) }
  }

  spec all = next
  var points = List<Point>(), at = start
  while next.swap_remove(at) is some(following) {
    invariant every from, to in next { all.get(from) == to }
    invariant every _, to in next { next.has(to) or to == start }
    invariant next.has(at) or at == start
    invariant if points.size == 0 {
      at == start and next.has(start)
    } else {
      points[0] == start
        and not next.has(start)
        and all.get(points[points.size - 1]) == at
        and not next.has(points[points.size - 1])
    }

    invariant every i in 1..points.size { all.get(points[i - 1]) == points[i] }
    invariant every point: Point {
      crossings(points + [at], point) + all_crossings(next, point) == all_crossings(all, point)
    }

    points.push(at)
    at = following
  }

  points
}
