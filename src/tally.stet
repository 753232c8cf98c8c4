// Adds up the kilograms in each cell, but only as far as the most that will be asked about.
part proofs/tally

import masks
import ./grid { Grid, cells_per_square, cells_per_tile, number_says_where, tile_side }
import ./outline { Region, on_map }
import ./units { Kilograms }

// Where some particles are. Each has a mark, which is twice its cell's number, plus 1 if it weighs
// a kilogram more than `mass`.
pub data Deposits { mass: Kilograms, marks: List<u32> = [] }

pub spec fn Deposits.mass_in(self, cell: Int) -> Int { mass_among(@marks, @mass, cell) }

pub spec fn mass_among(marks: [u32], mass: Int, cell: Int) -> Int {
  marks.sum(mark => if mark / 2 == cell { mass + mark % 2 } else { 0 })
}

// The tiles that ash has reached, after a blank one that stands in for all the others.
type Masses = narrow(List<u16>) | wide(List<Kilograms>)

pub type Levels = Int where 0 <= it <= cells_per_square

pub type Tally {
  pub readonly grid: Grid,
  pub readonly levels: Levels,  // Ash above this many is left out.
  pub readonly cap: Kilograms,  // A cell stops counting when it has this much.
  starts: List<u32>,            // Where each of the grid's tiles is among the masses.
  masses: Masses,
  filled: List<u64>,  // A bit for each of the masses, which is set if it's at the cap.
}
  claim @starts.size == @levels * @grid.tiles_per_level()
  claim size_of(@masses) == 64 * @filled.size, @filled.size % 4 == 0, @filled.size > 0
  claim every start in @starts { start % cells_per_tile == 0 and start < size_of(@masses) }
  // No two tiles share their masses, unless they're blank.
  claim every i, start in @starts {
    every j, other in @starts { start == 0 or start != other or i == j }
  }
  claim every place in 0..cells_per_tile { mass_at(@masses, place) == 0 }
  claim every place in 0..size_of(@masses) {
    mass_at(@masses, place) <= @cap
      and (mass_at(@masses, place) == @cap or not is_filled(@filled, place))
  }

spec fn size_of(masses: Masses) -> Int {
  match masses {
    :narrow(list) => list.size
    :wide(list) => list.size
  }
}

spec fn mass_at(masses: Masses, place: Int) -> Int {
  claim result >= 0

  match masses {
    :narrow(list) => Int(list.get(place) else 0)
    :wide(list) => list.get(place) else 0
  }
}

spec fn is_filled(filled: [u64], place: Int) -> Bool {
  has_bit(filled.get(place / 64) else 0, place % 64)
}

pub spec fn Tally.cells(self) -> Int { @starts.size * cells_per_tile }

// What claims say in place of `mass_in`.
pub spec fn Tally.counted(self, cell: Int) -> Int {
  if not 0 <= cell < @cells() { return 0 }
  mass_at(@masses, @starts[cell / cells_per_tile] + cell % cells_per_tile)
}

pub spec fn Tally.is_empty(self) -> Bool {
  every cell in 0..@cells() { @counted(cell) == 0 }
}

pub spec fn Tally.is_like(self, other: Tally) -> Bool {
  @grid == other.grid
    and @levels == other.levels
    and @cap == other.cap
    and @cells() == other.cells()
}

pub fn Tally.new(grid: Grid, levels: Levels, cap: Kilograms) -> Tally {
  claim result.grid == grid, result.levels == levels, result.cap == cap
  claim result.is_empty()

  masses: Masses = if cap <= u16.max_value() {
    :narrow(List.filled(cells_per_tile, 0))
  } else {
    :wide(List.filled(cells_per_tile, 0))
  }

  Tally {
    grid,
    levels,
    cap,
    starts: List.filled(levels * grid.tiles_per_level(), 0),
    masses,
    filled: List.filled(cells_per_tile / 64, 0),
  }
}

// What its tiles would take if ash reached all of them.
pub fn Tally.most_bytes(self) -> Int {
  @starts.size * cells_per_tile * (if @masses is :narrow(_) { 2 } else { 8 })
}

// Most ash is in cells that are already full, so the marks are first sifted for the rest. Those
// cells are seldom in this core's cache, so they're all asked for before any is added to.
pub fn Tally.add(edit self, deposits: Deposits) {
  claim @is_like(old self)
  claim every cell in 0..@cells() {
    @counted(cell) == min((old self).counted(cell) + deposits.mass_in(cell), @cap)
  }

  spec before = self
  wanted = @sift(deposits)
  for i, mark in wanted {
    invariant every cell in 0..@cells() {
      @counted(cell)
        == min(before.counted(cell) + mass_among(wanted[..i], deposits.mass, cell), @cap)
    }

    @add_to_cell(mark / 2, deposits.mass + mark % 2)
  }
}

inline fn Tally.sift(self, deposits: Deposits) -> List<u32> {
  claim every cell in 0..@cells() {
    @counted(cell) == @cap or mass_among(result, deposits.mass, cell) == deposits.mass_in(cell)
  }

  var wanted = List<u32>()
  spec var done = 0
  for marks in deposits.marks.chunks(64) {
    invariant 0 <= done <= deposits.marks.size
      and _rest.remaining().flat_map(part => part) == deposits.marks[done..]

    prove marks == deposits.marks[done..done + marks.size]
    var left = find_unfilled(marks, @starts, @filled)
    spec var from = 0
    while left != 0 {
      invariant 0 <= from <= marks.size and @has_sifted(deposits, wanted, done + from)
      invariant every k in 0..64 {
        has_bit(left, k) == (from <= k < marks.size and is_unfilled(marks[k], @starts, @filled))
      }

      spec bit = masks.first_set_bit(left)
      proof sifts_out(self, deposits, wanted, done + from, done + bit)
      mark = marks[masks.first_set_bit(left)]
      left = masks.clear_first_set_bit(left)
      proof sifts_in(self, deposits, wanted, done + bit)
      wanted.push(mark)
      spec from = bit + 1
      match @masses {
        :narrow(masses) => masses.prefetch(@place_of(mark / 2))
        :wide(masses) => masses.prefetch(@place_of(mark / 2))
      }
    }

    proof sifts_out(self, deposits, wanted, done + from, done + marks.size)
    spec done += marks.size
  }

  wanted
}

// Returns a bit for each mark whose cell is still counting.
inline fn find_unfilled(marks: [u32], starts: [u32], filled: [u64]) -> u64 {
  proved require marks.size <= 64
  claim every k in 0..64 {
    has_bit(result, k) == (k < marks.size and is_unfilled(marks[k], starts, filled))
  }

  var found: u64 = 0
  for i, mark in reverse marks {
    invariant every k in 0..64 {
      has_bit(found, k) == (i + k < marks.size and is_unfilled(marks[i + k], starts, filled))
    }

    found = found <<% 1
    cell = mark / 2
    start = starts.get(cell / cells_per_tile) else continue
    place = Int(start) + cell % cells_per_tile
    found |= ~(filled[place / 64] >> (place % 64)) & 1
  }

  found
}

inline fn Tally.add_to_cell(edit self, cell: Size, mass: Int) {
  proved require mass >= 0
  claim @is_like(old self)
  claim every other in 0..@cells() {
    @counted(other)
      == if other == cell {
        min((old self).counted(cell) + mass, @cap)
      } else {
        (old self).counted(other)
      }
  }

  if @starts[cell / cells_per_tile] == 0 { @open_tile(cell / cells_per_tile) }

  spec before = self
  place = @place_of(cell)
  total = min(@mass_in(cell) + mass, @cap)
  match edit @masses {
    :narrow(masses) => masses[place] = u16(total)
    :wide(masses) => masses[place] = total
  }

  if total == @cap { @filled[place / 64] |= u64(1) << (place % 64) }
  prove every other in 0..size_of(@masses) {
    mass_at(@masses, other) == if other == place { total } else { mass_at(before.masses, other) }
  }
}

// Room that isn't used takes no memory, while growing in steps would leave copies behind.
fn Tally.open_tile(edit self, tile: Size) {
  proved require tile < @starts.size, @starts[tile] == 0
  claim @is_like(old self), @starts[tile] != 0
  claim every cell in 0..@cells() { @counted(cell) == (old self).counted(cell) }

  used = 64 * @filled.size
  room = (@starts.size + 1) * cells_per_tile - used
  @starts[tile] = u32(used)
  @filled.reserve(room / 64)
  @filled.grow_by(cells_per_tile / 64, 0)
  match edit @masses {
    :narrow(masses) => {
      masses.reserve(room)
      masses.grow_by(cells_per_tile, 0)
    }
    :wide(masses) => {
      masses.reserve(room)
      masses.grow_by(cells_per_tile, 0)
    }
  }
}

fn Tally.place_of(self, cell: Size) -> Size {
  @starts[cell / cells_per_tile] + cell % cells_per_tile
}

pub fn Tally.mass_in(self, cell: Size) -> Kilograms {
  claim result == @counted(cell)

  place = @place_of(cell)
  match @masses {
    :narrow(masses) => masses[place]
    :wide(masses) => masses[place]
  }
}

// Whether a square is on the map, and has a cell with at least `least` in the levels `bottom..top`.
pub spec fn Tally.has_enough(
  self,
  column: Int,
  row: Int,
  bottom: Int,
  top: Int,
  least: Int,
) -> Bool {
  @grid.has_square(column, row)
    and any level in bottom..top { @counted(@grid.number_of(column, row, level)) >= least }
}

pub simd fn Tally.region(self, bottom: Levels, top: Levels, least: Kilograms) -> Region {
  require top <= @levels, 0 < least <= @cap
  claim result.side == @grid.side()
  claim every column: Int {
    every row: Int {
      result.includes(column, row) == @has_enough(column, row, bottom, top, least)
    }
  }

  match @masses {
    :narrow(masses) => @region_of(masses, bottom, top, least, mass => mass >= least)
    :wide(masses) => @region_of(masses, bottom, top, least, mass => mass >= least)
  }
}

inline fn Tally.region_of<T: Plain>(
  self,
  masses: [T],
  bottom: Levels,
  top: Levels,
  least: Kilograms,
  is_enough: fn(T) -> Bool,
) -> Region {
  spec search = Search { tally: self, bottom, top, least }
  proved require top <= @levels, least > 0
  proved require every place, mass in masses {
    is_enough(mass) == (mass_at(@masses, place) >= least)
  }

  claim result.side == @grid.side()
  claim every column: Int {
    every row: Int {
      result.includes(column, row) == @has_enough(column, row, bottom, top, least)
    }
  }

  (side, across) = (@grid.side(), @grid.tiles_per_side())
  var region = Region.new(side)
  proof none_found(search, region)
  for tile in bottom * @grid.tiles_per_level()..top * @grid.tiles_per_level() {
    invariant region.side == side and search.has_found(region, tile * cells_per_tile)

    start = Int(@starts[tile])
    if start == 0 {
      proof passes_tile(search, region, tile, 0)
      continue
    }

    (west, north) = (tile % across * tile_side, tile / across % across * tile_side)
    for row in 0..min(tile_side, side - north) {
      cells = masses[start + row * tile_side..][..tile_side]
      bits = masks.bitmask_x16(k => is_enough(cells[k]))

      spec before = region
      region.add(west, north + row, bits)
      proof finds_row(search, before, region, tile, row, bits)
    }

    proof passes_tile(search, region, tile, min(tile_side, side - north))
  }

  proof all_found(search, region)
  region
}
