import ./model

expect Grid.covering(1500, 10) == Grid { reach: 150, square_km: 10 }
expect Grid.covering(11, 10).edge() == 25_000.0

test "squares are counted from the northwest, with the vent in the middle one" {
  grid = Grid.covering(10, 10)
  expect grid.cell_at(-14_000.0, 14_000.0, 0.0) == grid.cell(0, 0, 0)
  expect grid.cell_at(6000.0, 6000.0, 0.0) == grid.cell(2, 0, 0)
  expect grid.cell_at(each(-4999.0, 0.0, 4999.0), each(-4999.0, 0.0, 4999.0), 0.0)
    == grid.cell(1, 1, 0)
  expect grid.cell_at(-6000.0, -6000.0, 0.0) == grid.cell(0, 2, 0)
}

test "cells go up in steps of 5,000 ft" {
  grid = Grid.covering(10, 10)
  expect [-3000.0, 0.1, 1523.9, 1524.0, 44_000.0].map(z => grid.cell_at(0.0, 0.0, F32(z)))
    == [0, 0, 0, 1, 28].map(level => grid.cell(1, 1, u32(level)))
}

fn widest_map(square_km: SquareKm) -> Grid {
  Grid.covering(min(max_radius_km, max_reach * square_km), square_km)
}

test "the far edge is that of the widest map, whether or not it can be drawn" {
  for square_km in 1..=1000 {
    expect far_edge(square_km) == model.far_edge_for(square_km)
    expect (far_edge(square_km) == widest_map(square_km).edge()) == (square_km >= 6)
  }

  expect [1, 7, 10].map(km => far_edge(km)) == [3_000_500.0, 3_006_500.0, 3_005_000.0]
}

test "a point that's only just on the map is in a corner cell" {
  grid = widest_map(each(1..=1000))
  expect grid.edge() <= 4_500_000.0
  (inside, last) = (grid.edge().nextafter(0.0), u32(grid.side() - 1))
  expect grid.cell_at(-inside, inside, 1.0) == 0
  expect grid.cell_at(inside, -inside, F32(ceiling)) == grid.cell(last, last, cells_per_square - 1)
}

fn around(value: F32) -> [F32; 3] { [value.nextafter(-1e9), value, value.nextafter(1e9)] }

// The prover can't tell that these products are exact, so this tries every size of square.
test "multiplying finds the strip that dividing would, at every border and middle" {
  for square_km in 1..=1000 {
    grid = widest_map(square_km)
    for half in -2 * grid.reach..=2 * grid.reach {
      for meters in around(F32(half * square_km * 500)) {
        expect grid.strip_at(meters) == model.strip_at(grid, meters)
      }
    }
  }
}

test "and the same goes for levels" {
  for half in 1..2 * cells_per_square {
    for altitude in around(F32(half * 762)) {
      expect level_at(altitude) == model.level_at(altitude)
    }
  }
}
