import ./tally { Deposits }

fn loads_reached(mass: Kilograms) -> List<Load> {
  var ground = tally_for(Grid.covering(10, 10))
  ground.add(Deposits { mass, marks: [2 * ground.grid.cell_at(0.0, 0.0, 0.0)] })
  Load.all.filter(load => not load.rings_on(ground).is_empty())
}

test "100 tonnes on 100 square km is a gram on each square meter" {
  expect loads_reached(9999) == []
  expect loads_reached(99_999) == [:trace]
  expect loads_reached(100_000) == [:trace, :dusting]
}
