import random { Rng }
import ./model { Particle }
import ./noise { fold, mix }
import ./plain { Meters }
import ./rows { Lane }
import ./scenario { Layer, Winds, max_layers }

// The edge of the widest map, where an F32 is at its coarsest.
const far_edge: F32 = 4_500_000.0

const calm: Winds = [Layer { top: 50_000, bearing: 0.0, knots: 0.0 }]

const first_salts = noise.salts(500)

fn Packet.meters(self, lane: Lane) -> Meters {
  Meters { x: F64(@x[lane]), y: F64(@y[lane]), z: F64(@z[lane]) }
}

fn any_winds(edit rng: Rng) -> Winds {
  var winds = List<Layer>(), top = 0
  for _ in 0..rng.between(1, max_layers) {
    top += rng.between(1, 4000)
    winds.push(Layer { top, bearing: 360.0 * rng.float(), knots: 400.0 * rng.float() })
  }

  winds
}

// Each particle is airborne, and half of them are on a boundary or a hair below one.
fn any_packet(edit rng: Rng, winds: Winds) -> Packet {
  var packet = Packet {}
  for k in 0..lanes {
    boundary = F32(min(winds[rng.below(winds.size)].top, ceiling))
    packet.x[k] = F32(8e6 * rng.float() - 4e6)
    packet.y[k] = F32(8e6 * rng.float() - 4e6)
    packet.z[k] = match rng.below(4) {
      0 => boundary
      1 => boundary.nextafter(0.0)
      else => F32(44_000.0 * (1.0 - rng.float()))
    }

    packet.keys[k] = u32.wrap(rng.next())
  }

  packet
}

fn packet_at(altitude: F32, first_key: u32) -> Packet {
  var packet = Packet { z: [altitude; lanes] }
  for k in 0..lanes { packet.keys[k] = fold(mix(first_key + u32(k))) }
  packet
}

fn expect_plain_step(before: Packet, winds: Winds, micrometers: F64, minute: Minute) {
  // A year's salts would take long to make in a test, and a step only depends on its own.
  var after = before, salts = List.filled(minute + 2, u32(0))
  salts[minute] = noise.salt(minute)
  after.fly(Course.new(winds, micrometers, far_edge), salts, minute, minute + 1)
  for k in 0..lanes {
    from = before.meters(k)
    expected = plain.step(from, winds, micrometers, fold(before.keys[k]), u32(minute))
    actual = after.meters(k)
    expect actual.x.is_near(expected.x, 1.0) and actual.y.is_near(expected.y, 1.0)
    expect actual.z.is_near(expected.z, 0.01 * plain.fall(micrometers, from.z) + 0.01)
  }
}

test "one SIMD step agrees with a plain step" (seed: u64) {
  var rng = random.new(seed)
  winds = any_winds(edit rng)
  micrometers = 0.1 * F64(640_000.0).pow(rng.float())
  expect_plain_step(any_packet(edit rng, winds), winds, micrometers, rng.below(500_000))
}

test "they agree at the ends and the middle of every segment, where the table is at its worst" {
  var packet = packet_at(0.0, 0)
  for k in 0..lanes { packet.z[k] = 1375.0 * F32(k % 32 + 1) }
  expect_plain_step(packet, calm, each(0.1, 1.0, 10.0, 100.0, 300.0, 1000.0, 64_000.0), 0)
}

test "many steps at once are the same as one at a time" (seed: u64) {
  var rng = random.new(seed)
  winds = any_winds(edit rng)
  course = Course.new(winds, 2000.0 * rng.float() + 1.0, 4e6)
  var together = any_packet(edit rng, winds)
  for edit birth in together.births { birth = u32(rng.below(40)) }
  var singly = copy together
  together.fly(course, first_salts, 3, 70)
  for minute in 3..70 { singly.fly(course, first_salts, minute, minute + 1) }
  expect together == singly
}

fn expect_modeled_flight(
  before: Packet,
  winds: Winds,
  micrometers: F64,
  edge: F32,
  salts: [u32],
  minute_at: fn(Int) -> u32,
) {
  var after = before
  after.fly(Course.new(winds, micrometers, edge), salts, 0, salts.size - 1)
  lines = model.fall_lines(micrometers)
  for k in 0..lanes {
    var particle = Particle {
      x: before.x[k],
      y: before.y[k],
      z: before.z[k],
      key: fold(before.keys[k]),
    }

    for now in Int(before.births[k])..salts.size - 1 {
      if particle.is_airborne(edge) { particle.step(winds, lines, minute_at(now)) }
    }

    expect (after.x[k], after.y[k], after.z[k]) == (particle.x, particle.y, particle.z)
  }
}

// Its lanes are close together, so that it glides, and near something that has to end the glide.
fn any_close_packet(edit rng: Rng, winds: Winds) -> Packet {
  border = [0, ceiling, 2750 * rng.below(16), winds[rng.below(winds.size)].top][rng.below(4)]
  altitude = F64(border + rng.between(-900, 900))
  (x, y) = [(0.0, 0.0), (0.0, 0.0), (1.0, 0.0), (0.0, -1.0)][rng.below(4)]
  distance = F64(far_edge) - 200_000.0 * rng.float()
  latest_birth = [0, 0, 30][rng.below(3)]
  var packet = Packet {}
  for k in 0..lanes - rng.below(3) {
    (packet.x[k], packet.y[k]) = (F32(x * distance), F32(y * distance))
    packet.z[k] = F32((altitude + 250.0 * rng.float()).abs().clamp(0.0, 44_000.0))
    packet.keys[k] = u32.wrap(rng.next())
    packet.births[k] = u32(rng.between(0, latest_birth))
  }

  packet
}

test "a long flight ends on just the bits that the model's does" (seed: u64) {
  var rng = random.new(seed)
  winds = any_winds(edit rng)
  (packet, micrometers) = (any_close_packet(edit rng, winds), F64(300.0).pow(rng.float()))
  expect_modeled_flight(
    packet,
    winds,
    micrometers,
    far_edge,
    first_salts[..rng.between(1, 120)],
    now => u32(now),
  )
}

// Their nudges in minute 0 are the largest there are, down and up and then on each level axis.
const extreme_keys = [(22, 1023), (0, 2047), (11, 2047)].flat_map(((shift, most)) => {
  [0, most].map(draw => {
    var key: u32 = 0
    while Int(mix(key ^ mix(0)) >> shift) & most != draw { key += 1 }
    key
  })
})

test "a glide's margins hold even if every nudge is the largest, and goes the same way" (
  seed: u64,
) {
  var rng = random.new(seed)
  winds = any_winds(edit rng)
  var packet = any_close_packet(edit rng, winds)
  packet.keys = [fold(extreme_keys[rng.below([2, 6][rng.below(2)])]); lanes]
  salts = List.filled(80, noise.salt(0))
  expect_modeled_flight(packet, winds, F64(300.0).pow(rng.float()), far_edge, salts, _ => 0)
}

test "a particle doesn't move before its birth, on the ground or at the far edge" {
  var packet = packet_at(5000.0, 0)
  packet.births[0] = 50
  packet.z[1] = 0.0
  packet.x[2] = far_edge
  packet.y[3] = -far_edge
  before = packet
  course = Course.new(calm, 10.0, far_edge)
  packet.fly(course, first_salts, 0, 50)
  for k in 0..lanes { expect (packet.meters(k) == before.meters(k)) == (k < 4) }
  expect [1, 2, 3, 4].map(k => (is_within(packet.x[k], packet.y[k], far_edge), packet.z[k] > 0.0))
    == [(true, false), (false, true), (false, true), (true, true)]

  packet.fly(course, first_salts, 50, 51)
  expect packet.meters(0) != before.meters(0)
}

test "a west wind of 60 knots carries ash 111 km east in an hour" {
  var packet = packet_at(5000.0, 0)
  packet.fly(
    Course.new([Layer { top: 9000, bearing: 270.0, knots: 60.0 }], 1.0, far_edge),
    first_salts,
    0,
    60,
  )
  expect (packet.x.sum(x => F64(x)) / F64(lanes)).is_near(111_120.0, 5000.0)
  expect (packet.y.sum(y => F64(y)) / F64(lanes)).is_near(0.0, 5000.0)
}

test "the nudges spread a cloud as diffusion would, with no drift or slant" {
  course = Course.new(calm, 0.1, far_edge)
  var scaled = List<Meters>()
  for i in 0..128 {
    var packet = packet_at(20_000.0, u32(i * lanes))
    packet.fly(course, first_salts, 0, 50)

    // After t seconds, diffusion has a standard deviation of sqrt(2 K t).
    (level, vertical) = (F64(2.0 * 10_000.0 * 3000.0).sqrt(), F64(2.0 * 3000.0).sqrt())
    for k in 0..lanes {
      Meters { x, y, z } = packet.meters(k)
      scaled.push(Meters { x: x / level, y: y / level, z: (z - 20_000.0) / vertical })
    }
  }

  count = F64(scaled.size)
  for square in [
    scaled.sum(p => p.x * p.x),
    scaled.sum(p => p.y * p.y),
    scaled.sum(p => p.z * p.z),
  ] {
    expect (square / count).is_near(1.0, 0.07)
  }

  for drift in [scaled.sum(p => p.x), scaled.sum(p => p.y), scaled.sum(p => p.z)] {
    expect (drift / count).is_near(0.0, 0.05)
  }

  for slant in [
    scaled.sum(p => p.x * p.y),
    scaled.sum(p => p.x * p.z),
    scaled.sum(p => p.y * p.z),
  ] {
    expect (slant / count).is_near(0.0, 0.05)
  }
}
