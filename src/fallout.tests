import ./grid { Grid }
import ./motion { Packet }
import ./units { Kilograms }

fn loads_reached(mass: Kilograms) -> List<Load> {
  var census = Census.new(Grid.covering(10, 10))
  census.add(Packet {}, 0, mass)
  contours(census).filter(contour => not contour.rings.is_empty()).map(contour => contour.load)
}

test "100 tonnes on 100 square km is a gram on each square meter" {
  expect loads_reached(9999) == []
  expect loads_reached(99_999) == [:trace]
  expect loads_reached(100_000) == [:trace, :dusting]
}
