// Adds up the kilograms in each cell, but only as far as the most that will be asked about.
import hint
import ./grid { Grid, cells_per_square, cells_per_tile, tile_side }
import ./outline { Region }
import ./units { Kilograms }

// Where some particles are. Each has a mark, which is twice its cell's number, plus 1 if it weighs
// a kilogram more than `mass`.
pub data Deposits { mass: Kilograms, marks: List<u32> = [] }

// A tile isn't made until ash reaches it.
type Tiles<T> = List<Box<[T; cells_per_tile]>?>

type Masses = narrow(Tiles<u16>) | wide(Tiles<Kilograms>)

pub type Levels = Int where 0 <= it <= cells_per_square

pub type Tally {
  pub readonly grid: Grid,
  pub readonly levels: Levels,  // Ash above this many is left out.
  pub readonly cap: Kilograms,  // A cell stops counting when it has this much.
  masses: Masses,
}

pub fn Tally.new(grid: Grid, levels: Levels, cap: Kilograms) -> Tally {
  tiles = levels * grid.tiles_per_level()
  masses: Masses = if cap <= u16.max_value() {
    :narrow(List.filled_by(tiles, _ => none))
  } else {
    :wide(List.filled_by(tiles, _ => none))
  }

  Tally { grid, levels, cap, masses }
}

// What its tiles would take if ash reached all of them.
pub fn Tally.most_bytes(self) -> Int {
  @levels * @grid.tiles_per_level() * cells_per_tile * (if @masses is :narrow(_) { 2 } else { 8 })
}

pub fn Tally.add(edit self, deposits: Deposits) {
  cap = @cap
  match edit @masses {
    :narrow(tiles) => add_to(edit tiles, 0, deposits, (had, mass) => u16(min(had + mass, cap)))
    :wide(tiles) => add_to(edit tiles, 0, deposits, (had, mass) => min(had + mass, cap))
  }
}

inline fn add_to<T: Plain>(
  edit tiles: Tiles<T>,
  zero: T,
  deposits: Deposits,
  plus: fn(T, Int) -> T,
) {
  for mark in deposits.marks {
    cell = Int(mark >> 1)
    edit slot = tiles.get(cell / cells_per_tile) else continue
    if slot is none {
      hint.cold_path()
      slot = Box.of([zero; cells_per_tile])
    }

    if edit slot is some(tile) {
      edit total = tile.value[cell % cells_per_tile]
      total = plus(total, deposits.mass + Int(mark & 1))
    }
  }
}

pub fn Tally.mass_in(self, cell: Size) -> Kilograms {
  match @masses {
    :narrow(tiles) => (tiles[cell / cells_per_tile] else return 0).value[cell % cells_per_tile]
    :wide(tiles) => (tiles[cell / cells_per_tile] else return 0).value[cell % cells_per_tile]
  }
}

// Returns the squares that have a cell with at least `least` in the levels `bottom..top`.
pub fn Tally.region(self, bottom: Levels, top: Levels, least: Kilograms) -> Region {
  require top <= @levels, 0 < least <= @cap

  match @masses {
    :narrow(tiles) => region_of(@grid, tiles, bottom, top, mass => mass >= least)
    :wide(tiles) => region_of(@grid, tiles, bottom, top, mass => mass >= least)
  }
}

inline fn region_of<T: Plain>(
  grid: Grid,
  tiles: Tiles<T>,
  bottom: Levels,
  top: Levels,
  is_enough: fn(T) -> Bool,
) -> Region {
  (side, across) = (grid.side(), grid.tiles_per_side())
  var squares = List.filled(side * side, false)
  for number in bottom * grid.tiles_per_level()..top * grid.tiles_per_level() {
    tile = tiles[number] else continue
    corner = (number / across % across * side + number % across) * tile_side
    for i, mass in tile.value {
      if is_enough(mass) {
        squares[corner + i / tile_side * side + i % tile_side] = true
      }
    }
  }

  Region { side, squares }
}
