import random
import ./drafting
import ./geometry { region_with }

fn hulls_of(squares: [(Int, Int)], km: SquareKm) -> List<List<(Int, Int)>> {
  region = region_with(21, squares)
  hulls(region, km).map(cloud => cloud.corners.map(corner => (corner.east, corner.south)))
}

expect hulls_of([], 10) == []

test "a square is enlarged by 10 km, even past the map's edge" {
  expect hulls_of([(20, 20), (0, 0)], 3)
    == [[(-10, -10), (13, -10), (13, 13), (-10, 13)], [(50, 50), (73, 50), (73, 73), (50, 73)]]
}

test "squares that touch at a corner once they're enlarged are one cloud, but 1 km keeps them apart" {
  expect hulls_of([(0, 0), (2, 2)], 20).size == 1
  expect hulls_of([(0, 0), each((2, 0), (0, 2), (2, 2))], 21).size == 2
}

test "a hull takes in a speck that none of its squares touches, and may then reach another" {
  bracket: List<(Int, Int)> = [(0, 0), (0, 3), (0, 6), (0, 9), (3, 9), (6, 9), (9, 9)]
  expect hulls_of(bracket + [(8, 2)], 10).size == 1
  expect hulls_of(bracket + [(12, 5), (8, 2)], 10).size == 2
  expect hulls_of(bracket + [(12, 5), (8, 2), (11, 0)], 10).size == 1
}

test "the clouds are the slow model's" (seed: u64) {
  var rng = random.new(seed)
  km = [2, 5, 7, 10, 19, 20, 21, 1000][rng.below(8)]
  squares = List.filled_by(rng.below(30), _ => (rng.below(21), rng.below(21)))
  expect hulls_of(squares, km) == drafting.hulls(squares, km)
}
