// Adds up the kilograms in each cell, but only as far as the most that will be asked about.
import masks
import ./grid { Grid, cells_per_square, cells_per_tile, tile_side }
import ./outline { Region }
import ./units { Kilograms }

// Where some particles are. Each has a mark, which is twice its cell's number, plus 1 if it weighs
// a kilogram more than `mass`.
pub data Deposits { mass: Kilograms, marks: List<u32> = [] }

// The tiles that ash has reached, after a blank one that stands in for all the others.
type Masses = narrow(List<u16>) | wide(List<Kilograms>)

pub type Levels = Int where 0 <= it <= cells_per_square

pub type Tally {
  pub readonly grid: Grid,
  pub readonly levels: Levels,  // Ash above this many is left out.
  pub readonly cap: Kilograms,  // A cell stops counting when it has this much.
  starts: List<u32>,            // Where each of the grid's tiles is among the masses.
  masses: Masses,
  filled: List<u64>,  // A bit for each of the masses, which is set if it's at the cap.
}

pub fn Tally.new(grid: Grid, levels: Levels, cap: Kilograms) -> Tally {
  masses: Masses = if cap <= u16.max_value() {
    :narrow(List.filled(cells_per_tile, 0))
  } else {
    :wide(List.filled(cells_per_tile, 0))
  }

  Tally {
    grid,
    levels,
    cap,
    starts: List.filled(levels * grid.tiles_per_level(), 0),
    masses,
    filled: List.filled(cells_per_tile / 64, 0),
  }
}

// What its tiles would take if ash reached all of them.
pub fn Tally.most_bytes(self) -> Int {
  @starts.size * cells_per_tile * (if @masses is :narrow(_) { 2 } else { 8 })
}

// Most ash is in cells that are already full, so the marks are first sifted for the rest. Those
// cells are seldom in this core's cache, so they're all asked for before any is added to.
pub fn Tally.add(edit self, deposits: Deposits) {
  var wanted = List<u32>()
  for marks in deposits.marks.chunks(64) {
    var left = find_unfilled(marks, @starts, @filled)
    while left != 0 {
      mark = marks[masks.first_set_bit(left)]
      left = masks.clear_first_set_bit(left)
      wanted.push(mark)
      match @masses {
        :narrow(masses) => masses.prefetch(@place_of(mark / 2))
        :wide(masses) => masses.prefetch(@place_of(mark / 2))
      }
    }
  }

  for mark in wanted { @add_to_cell(mark / 2, deposits.mass + mark % 2) }
}

// Returns a bit for each mark whose cell is still counting.
inline fn find_unfilled(marks: [u32], starts: [u32], filled: [u64]) -> u64 {
  var found: u64 = 0
  for mark in reverse marks {
    found = found <<% 1
    cell = mark / 2
    start = starts.get(cell / cells_per_tile) else continue
    place = Int(start) + cell % cells_per_tile
    found |= ~(filled[place / 64] >> (place % 64)) & 1
  }

  found
}

inline fn Tally.add_to_cell(edit self, cell: Size, mass: Int) {
  if @starts[cell / cells_per_tile] == 0 { @open_tile(cell / cells_per_tile) }

  place = @place_of(cell)
  total = min(@mass_in(cell) + mass, @cap)
  match edit @masses {
    :narrow(masses) => masses[place] = u16(total)
    :wide(masses) => masses[place] = total
  }

  if total == @cap { @filled[place / 64] |= u64(1) << (place % 64) }
}

// Room that isn't used takes no memory, while growing in steps would leave copies behind.
fn Tally.open_tile(edit self, tile: Size) {
  used = 64 * @filled.size
  room = (@starts.size + 1) * cells_per_tile - used
  @starts[tile] = u32(used)
  @filled.reserve(room / 64)
  @filled.grow_by(cells_per_tile / 64, 0)
  match edit @masses {
    :narrow(masses) => {
      masses.reserve(room)
      masses.grow_by(cells_per_tile, 0)
    }
    :wide(masses) => {
      masses.reserve(room)
      masses.grow_by(cells_per_tile, 0)
    }
  }
}

fn Tally.place_of(self, cell: Size) -> Size {
  @starts[cell / cells_per_tile] + cell % cells_per_tile
}

pub fn Tally.mass_in(self, cell: Size) -> Kilograms {
  place = @place_of(cell)
  match @masses {
    :narrow(masses) => masses[place]
    :wide(masses) => masses[place]
  }
}

// Returns the squares that have a cell with at least `least` in the levels `bottom..top`.
pub simd fn Tally.region(self, bottom: Levels, top: Levels, least: Kilograms) -> Region {
  require top <= @levels, 0 < least <= @cap

  match @masses {
    :narrow(masses) => @region_of(masses, bottom, top, mass => mass >= least)
    :wide(masses) => @region_of(masses, bottom, top, mass => mass >= least)
  }
}

inline fn Tally.region_of<T: Plain>(
  self,
  masses: [T],
  bottom: Levels,
  top: Levels,
  is_enough: fn(T) -> Bool,
) -> Region {
  (side, across) = (@grid.side(), @grid.tiles_per_side())
  var region = Region.new(side)
  for tile in bottom * @grid.tiles_per_level()..top * @grid.tiles_per_level() {
    start = Int(@starts[tile])
    if start == 0 { continue }

    (west, north) = (tile % across * tile_side, tile / across % across * tile_side)
    for row in 0..min(tile_side, side - north) {
      cells = masses[start + row * tile_side..][..tile_side]
      region.add(west, north + row, masks.bitmask_x16(k => is_enough(cells[k])))
    }
  }

  region
}
