expect Grid.covering(1500, 10) == Grid { reach: 150, square_km: 10 }
expect Grid.covering(11, 10).edge() == 25_000.0

test "squares are numbered from the northwest, with the vent in the middle one" {
  grid = Grid.covering(10, 10)
  expect grid.square_at(-14_000.0, 14_000.0) == 0
  expect grid.square_at(6000.0, 6000.0) == 2
  expect grid.square_at(each(-4999.0, 0.0, 4999.0), each(-4999.0, 0.0, 4999.0)) == 4
  expect grid.square_at(-6000.0, -6000.0) == 6
}

test "cells go up in steps of 5,000 ft" {
  grid = Grid.covering(10, 10)
  expect [0.1, 1523.9, 1524.0, 44_000.0].map(z => grid.cell_at(0.0, 0.0, F32(z)) - 4 * 29)
    == [0, 0, 1, 28]
}

test "a point that's only just on the map is in a corner cell" (square_km: SquareKm) {
  grid = Grid.covering(min(max_radius_km, max_reach * square_km), square_km)
  expect grid.edge() <= 4_500_000.0
  inside = grid.edge().nextafter(0.0)
  expect grid.cell_at(-inside, inside, 1.0) == 0
  expect grid.cell_at(inside, -inside, F32(ceiling)) == grid.squares() * cells_per_square - 1
}
