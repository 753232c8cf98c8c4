// A slow model of a whole run, which the real one has to match bit for bit. It moves one particle
// at a time, a minute at a time, and counts every cell of the map in full. It has its own falling
// speed and its own way to share out the mass, so that a slip in the program's can't be in both.
import random
import ./bands { Band, Concentration }
import ./grid { Grid }
import ./plain
import ./scenario { Layer, Scenario }
import ./units { Minute }

pub data Particle { x: F32, y: F32, z: F32, key: u32 }

// The kilograms at each `(column, row, level)` of the air, and each `(column, row)` of the ground.
pub data Count {
  air: Map<(Int, Int, Int), Int> = Map(),
  ground: Map<(Int, Int), Int> = Map(),
  released: Int = 0,
  off_map: Int = 0,
}

// A cell is 1.524 km deep, and a microgram in each cubic meter is a kilogram in each cubic km.
pub fn Count.cells_above(self, limit: Concentration, grid: Grid) -> List<(Int, Int, Int)> {
  most_grams = limit.units * grid.square_km.pow(2) * 1524
  @air.filter_map((cell, mass) => if i128(mass) * 1000 > most_grams { cell } else { none })
}

// Each `(column, row)` that has one of those cells in the band, once.
pub fn Count.squares_above(self, limit: Concentration, grid: Grid, band: Band) -> List<(Int, Int)> {
  var squares = Set<(Int, Int)>()
  for (column, row, level) in @cells_above(limit, grid) {
    if band.bottom <= level < band.top { squares.add((column, row)) }
  }

  squares.keys()
}

// The fall in a minute is `base + slope * z`.
pub data Line { base: F32, slope: F32 }

pub fn counts(
  scenario: Scenario,
  grid: Grid,
  particles: Int,
  seed: u64,
  times: [Minute],
) -> List<Count> {
  var counted = List.filled(times.size, Count {}), rng = random.new(seed)
  var number = u32.wrap(rng.next())
  far_edge = far_edge_for(grid.square_km)
  for place, grain in scenario.grains {
    lines = fall_lines(grain.micrometers)
    masses = particle_masses(scenario, place, particles)
    for index, mass in masses {
      key = hash(number)
      number = number +% 1
      z = F32(scenario.height) * (F32((hash(~key) >> 8) + 1) / F32(1 << 24)).sqrt()
      birth = index * scenario.duration / masses.size
      var particle = Particle { x: 0.0, y: 0.0, z, key }, now = birth
      for i, time in times {
        while now < time and particle.is_airborne(far_edge) {
          particle.step(scenario.winds, lines, u32(now))
          now += 1
        }

        if birth < time { counted[i].add(grid, far_edge, particle, mass) }
      }
    }
  }

  counted
}

// Ash is followed across the vent's own square, and then across enough whole ones to make 3,000 km.
pub fn far_edge_for(square_km: Int) -> F32 {
  var km = 0
  while km < 3000 { km += square_km }
  F32(500 * square_km + 1000 * km)
}

// The kilograms in each particle of the grain size that's at this place in the scenario.
pub fn particle_masses(scenario: Scenario, place: Int, particles: Int) -> List<Int> {
  share = scenario.grains[place].share
  earlier = scenario.grains[..place].sum(other => other.share)
  grain_mass = piece(scenario.mass, earlier, earlier + share, 1_000_000)
  count = max((particles * share + 999_999) / 1_000_000, 1)
  List.filled_by(count, index => piece(grain_mass, index, index + 1, count))
}

// What lies between two cuts of a mass, which are `from / whole` and `to / whole` of the way along.
fn piece(mass: Int, from: Int, to: Int, whole: Int) -> Int {
  Int(i128(mass) * to / whole - i128(mass) * from / whole)
}

// These falls and the program's agree to about 15 digits, and an F32 keeps only 7 of them.
pub fn fall_lines(micrometers: F64) -> List<Line> {
  List.filled_by(16, i => {
    (low, high) = (2750.0 * F64(i), 2750.0 * F64(i + 1))
    low_fall = plain.fall(micrometers, low)
    slope = (plain.fall(micrometers, high) - low_fall) / (high - low)
    Line { base: F32(low_fall - slope * low), slope: F32(slope) }
  })
}

pub fn Particle.is_airborne(self, edge: F32) -> Bool { @z > 0.0 and @is_within(edge) }

fn Particle.is_within(self, edge: F32) -> Bool { @x.abs() < edge and @y.abs() < edge }

pub fn Particle.step(edit self, winds: [Layer], lines: [Line], minute: u32) {
  wind = winds.first_where(layer => @z < F32(layer.top)) else winds[winds.size - 1]
  distance = wind.knots * (1852.0 / 3600.0) * 60.0
  bearing = wind.bearing.to_radians()
  line = lines[(@z * (1.0 / F32(2750))).to_int_clamped(0, 15)]
  noise = hash(@key ^ hash(minute))
  @x += F32(-distance * bearing.sin()) + nudge(noise & 2047, 2048, 1897.0)
  @y += F32(-distance * bearing.cos()) + nudge((noise >> 11) & 2047, 2048, 1897.0)
  @z = min(@z + (nudge(noise >> 22, 1024, 19.0) - (line.base + line.slope * @z)), 44_000.0)
}

fn nudge(draw: u32, count: Int, limit: F32) -> F32 {
  (F32(draw) - 0.5 * F32(count - 1)) * (2.0 * limit / F32(count))
}

fn Count.add(edit self, grid: Grid, far_edge: F32, particle: Particle, mass: Int) {
  @released += mass
  (column, row) = (strip_at(grid, particle.x), strip_at(grid, -particle.y))
  has_square = 0 <= column <= 2 * grid.reach and 0 <= row <= 2 * grid.reach
  if not has_square or not particle.is_within(far_edge) {
    @off_map += mass
  } else if particle.z > 0.0 {
    @air.get_or_insert((column, row, level_at(particle.z)), 0) += mass
  } else {
    @ground.get_or_insert((column, row), 0) += mass
  }
}

pub fn strip_at(grid: Grid, meters: F32) -> Int {
  ((F64(meters) + F64(grid.edge())) / F64(grid.square_km * 1000)).floor().to_int()
    else panic("the distance is finite")
}

pub fn level_at(altitude: F32) -> Int {
  (F64(altitude) / 1524.0).to_int() else panic("the point is in the air")
}

fn hash(n: u32) -> u32 {
  var bits = n
  bits ^= bits >> 16
  bits = bits *% 0x7feb_352d
  bits ^= bits >> 15
  bits = bits *% 0x846c_a68b
  bits ^ (bits >> 16)
}
