// Why a tally that stops at its cap still shows which cells are above the limit, and why the
// usual bands and high ash cover all of those.
part of forecast

proof fn cap_hides_nothing(
  census: Census,
  band: Band,
  limit: Concentration,
  column: Int,
  row: Int,
) {
  spec grid = census.air.grid

  require band.top <= census.air.levels, is_above(census.air.cap, grid, limit)

  claim if grid.has_square(column, row) {
    every level in band.bottom..band.top {
      is_above(census.air.counted(grid.number_of(column, row, level)), grid, limit) == is_above(
        mass_in(census.particles, grid, :airborne, grid.number_of(column, row, level)),
        grid,
        limit,
      )
    }
  }

  if grid.has_square(column, row) {
    prove every level in band.bottom..band.top {
      0 <= grid.number_of(column, row, level) < census.air.cells()
    } by {
      has_cell(census.air, column, row, level)
    }
  }
}

proof fn bands_leave_no_gap(snapshot: Snapshot, request: Request) {
  require request.seeks_high_ash
  require shows_its_particles(snapshot, request), tells_of_high_ash(snapshot, request)
  claim hides_no_ash(snapshot, request.grid, request.limit)
}
