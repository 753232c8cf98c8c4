// Draws outlines around a set of the map's squares.
part proofs/region

import masks

// A place on the map, counted in half squares from its northwest corner.
pub data Point { east: Int, south: Int }

// The corners of a closed line. A point is inside a set of rings if an odd number surround it, so a
// ring within another is a hole.
pub type Ring = List<Point>

// Some squares of a map, which has `side` rows of `side` each. A row has a bit for each square,
// from the lowest bit of its first word, and at least one more that's never set.
pub type Region { pub readonly side: Size, words: List<u64> }
  claim @words.size == @side * (@side / 64 + 1)
  claim every column: Int {
    every row in 0..@side {
      if column >= @side { not bit_in(@words, @side, column, row) }
    }
  }

spec fn word_in(words: [u64], side: Int, index: Int, row: Int) -> u64 {
  if 0 <= index <= side / 64 and 0 <= row < side {
    words.get(row * (side / 64 + 1) + index) else 0
  } else {
    0
  }
}

spec fn bit_in(words: [u64], side: Int, column: Int, row: Int) -> Bool {
  column >= 0 and has_bit(word_in(words, side, column / 64, row), column % 64)
}

// What claims say in place of `has`.
pub spec fn Region.includes(self, column: Int, row: Int) -> Bool {
  bit_in(@words, @side, column, row)
}

pub fn Region.new(side: Size) -> Region {
  claim result.side == side
  claim every column: Int {
    every row: Int { not result.includes(column, row) }
  }

  Region { side, words: List.filled(side * (side / 64 + 1), 0) }
}

fn Region.words_per_row(self) -> Int { @side / 64 + 1 }

// Nothing beyond the map is in the region.
fn Region.word(self, index: Int, row: Int) -> u64 {
  claim result == word_in(@words, @side, index, row)

  is_on_map = 0 <= index < @words_per_row() and 0 <= row < @side
  if is_on_map { @words[row * @words_per_row() + index] } else { 0 }
}

pub fn Region.has(self, column: Int, row: Int) -> Bool {
  claim result == @includes(column, row)

  column >= 0 and is_set(@word(column / 64, row), column % 64)
}

fn is_set(word: u64, bit: Int) -> Bool { (word >> bit) & 1 == 1 }

// Adds a square for each set bit, counting east from `column`. They have to be in one word.
pub fn Region.add(edit self, column: Size, row: Size, bits: u64 = 1) {
  require row < @side, 64 - bits.leading_zeros() <= min(@side - column, 64 - column % 64)
  claim @side == old @side
  claim every x: Int {
    every y: Int {
      @includes(x, y) == ((old self).includes(x, y) or y == row and has_bit(bits, x - column))
    }
  }

  spec before = @words
  @words[row * @words_per_row() + column / 64] |= bits << (column % 64)
  proof after_adding(before, @words, @side, column, row, bits)
}

pub fn Region.count(self) -> Int { @words.sum(word => word.count_ones()) }

// Returns rings that pass halfway between the squares in the region and those outside it. These cut
// off the region's corners, so they suit shading, but not a warning.
pub fn Region.trace(self) -> List<Ring> { @trace_from(0) }

// Returns rings that have every square of the region wholly inside, with about a square to spare.
// They may go past the edge of the map.
pub fn Region.enclose(self) -> List<Ring> { @grown().trace_from(-1) }

// Returns the squares that are in the region or touch it, on a map with one more on every side.
fn Region.grown(self) -> Region {
  claim result.side == @side + 2
  claim every x: Int {
    every y: Int { result.includes(x, y) == @is_near(x - 1, y - 1) }
  }

  (side, across) = (@side + 2, (@side + 2) / 64 + 1)
  words = List.filled_by(side * across, at => @grown_word(at % across, at / across))
  prove every x: Int {
    every y: Int { bit_in(words, side, x, y) == @is_near(x - 1, y - 1) }
  } by {
    grown_bit(self, words, x, y)
  }

  Region { side, words }
}

inline fn Region.grown_word(self, index: Size, row: Size) -> u64 {
  claim result == grown_word_of(self, index, row)

  here = @word(index, row) | @word(index, row - 1) | @word(index, row - 2)
  west = @word(index - 1, row) | @word(index - 1, row - 1) | @word(index - 1, row - 2)
  here | (here <<% 1) | (here <<% 2) | (west >> 63) | (west >> 62)
}

// Whether the region has this square or one of the eight around it.
pub spec fn Region.is_near(self, column: Int, row: Int) -> Bool {
  is_near_in_column(self, column - 1, row)
    or is_near_in_column(self, column, row)
    or is_near_in_column(self, column + 1, row)
}

spec fn is_near_in_column(region: Region, column: Int, row: Int) -> Bool {
  region.includes(column, row - 1)
    or region.includes(column, row)
    or region.includes(column, row + 1)
}

// This is marching squares, for a region whose first column and row are at `origin` on the map.
fn Region.trace_from(self, origin: Int) -> List<Ring> {
  var next = Map<Point, Point>()
  for row in 0..=@side {
    for index in 0..@words_per_row() {
      // These are the four squares that meet at each of 64 corners, clockwise from the northwest.
      (north, south) = (@word(index, row - 1), @word(index, row))
      northwest = (north <<% 1) | (@word(index - 1, row - 1) >> 63)
      southwest = (south <<% 1) | (@word(index - 1, row) >> 63)
      var mixed = (northwest ^ north) | (north ^ south) | (south ^ southwest)
      while mixed != 0 {
        bit = masks.first_set_bit(mixed)
        mixed = masks.clear_first_set_bit(mixed)
        around = [
          is_set(northwest, bit),
          is_set(north, bit),
          is_set(south, bit),
          is_set(southwest, bit),
        ]
        link_borders(edit next, origin + 64 * index + bit, origin + row, around)
      }
    }
  }

  var rings = List<Ring>()
  for start in next.keys() {
    var points = List<Point>(), at = start
    while next.swap_remove(at) is some(following) {
      points.push(at)
      at = following
    }

    if not points.is_empty() { rings.push(corners_of(points)) }
  }

  rings
}

// A line comes in after the last square of a run that's inside, and leaves before its first.
fn link_borders(edit next: Map<Point, Point>, column: Int, row: Int, around: [Bool; 4]) {
  for i in 0..4 {
    if not around[i] or around[(i + 1) % 4] { continue }

    var first = i
    while around[(first + 3) % 4] { first = (first + 3) % 4 }
    next[border(column, row, i)] = border(column, row, (first + 3) % 4)
  }
}

// The middle of the border that follows the i-th square around a corner.
fn border(column: Int, row: Int, i: Int) -> Point {
  (east, south) = [(0, -1), (1, 0), (0, 1), (-1, 0)][i]
  Point { east: 2 * column + east, south: 2 * row + south }
}

// Leaves out the points where the line goes straight on.
fn corners_of(points: [Point]) -> Ring {
  var corners = List<Point>()
  for i, at in points {
    (before, after) = (points[(i + points.size - 1) % points.size], points[(i + 1) % points.size])
    is_straight = (at.east - before.east) * (after.south - at.south)
      == (at.south - before.south) * (after.east - at.east)
    if not is_straight { corners.push(at) }
  }

  corners
}
