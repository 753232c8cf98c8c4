// Where all the ash is at one time, in whole kilograms.
import ./grid { Grid, cells_per_square }
import ./motion { Lane, Packet }
import ./units { Kilograms }

pub type Census {
  pub readonly grid: Grid,
  pub readonly released: Kilograms = 0,
  pub readonly air: List<Kilograms>,     // One for each cell.
  pub readonly ground: List<Kilograms>,  // One for each square.
  pub readonly off_map: Kilograms = 0,
}
  claim @released == @air.sum() + @ground.sum() + @off_map
  claim @air.size == @grid.squares() * cells_per_square, @ground.size == @grid.squares()

pub fn Census.new(grid: Grid) -> Census {
  claim result.released == 0, result.grid == grid

  Census {
    grid,
    air: List.filled(grid.squares() * cells_per_square, 0),
    ground: List.filled(grid.squares(), 0),
  }
}

pub fn Census.add(edit self, packet: Packet, lane: Lane, mass: Kilograms) {
  claim @released == old @released + mass, @grid == old @grid

  (east, north) = (packet.x[lane], packet.y[lane])
  match packet.fate(lane, @grid.edge()) {
    :airborne => @air[@grid.cell_at(east, north, packet.z[lane])] += mass
    :fallen => @ground[@grid.square_at(east, north)] += mass
    :off_map => @off_map += mass
  }

  @released += mass
}

// The totals that the user is shown.
pub data Ledger { released: Int, airborne: Int, fallen: Int, off_map: Int }

pub fn Census.ledger(self) -> Ledger {
  claim result.released == @released
  claim result.released == result.airborne + result.fallen + result.off_map

  Ledger { released: @released, airborne: @air.sum(), fallen: @ground.sum(), off_map: @off_map }
}
