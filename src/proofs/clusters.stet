// Why no square is lost as strips are made, joined and widened.
part of clusters

// The enlarged square is in the hull of these corners, since no line can cut it off from them.
spec fn spans(corners: [Spot], column: Int, row: Int, km: Int) -> Bool {
  every side: Side {
    if side.bounds(corners) { clears_square(side, column, row, km) }
  }
}

spec fn covers(clouds: [Hull], column: Int, row: Int, km: Int) -> Bool {
  any cloud in clouds { spans(cloud.corners, column, row, km) }
}

spec fn covers_rows(clouds: [Hull], region: Region, rows: Int, km: Int) -> Bool {
  every row in 0..rows {
    every column in 0..region.side {
      if region.includes(column, row) { covers(clouds, column, row, km) }
    }
  }
}

spec fn are_within(parts: [Hull], clouds: [Hull]) -> Bool {
  every part in parts {
    any cloud in clouds { takes_in(cloud.corners, part.corners) }
  }
}

spec fn is_among(some_spots: [Spot], spots: [Spot]) -> Bool {
  every spot in some_spots { spots.has(spot) }
}

proof fn spans_its_squares(
  corners: [Spot],
  spots: [Spot],
  first: Int,
  end: Int,
  row: Int,
  km: SquareKm,
) {
  spec (left, top, right, bottom) =
    (first * km - 10, row * km - 10, end * km + 10, (row + 1) * km + 10)

  require spots.size == 4, takes_in(corners, spots)
  require spots[0].east == left == spots[2].east, spots[1].east == right == spots[3].east
  require spots[0].south == top == spots[1].south, spots[2].south == bottom == spots[3].south

  claim every column in first..end { spans(corners, column, row, km) }

  prove every column in first..end {
    every side: Side {
      if side.bounds(corners) { clears_square(side, column, row, km) }
    }
  } by {
    clears_part(side, left, top, right, bottom, column * km - 10, (column + 1) * km + 10)
  }
}

proof fn widening_loses_nothing(clouds: [Hull], widened: [Polygon], region: Region, km: Int) {
  require covers_rows(clouds, region, region.side, km), widened.size == clouds.size
  require every i, cloud in clouds {
    every side in widened[i].sides { side.bounds(cloud.corners) }
  }

  claim every column: Int {
    every row: Int {
      if region.includes(column, row) { is_fenced_in(widened, column, row, km) }
    }
  } by {
    on_map(region, column, row)
  }
}
