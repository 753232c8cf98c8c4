import random
import ./scenario { Layer }

fn Course.is_fit(self) -> Bool {
  is_fit_for_gliding(@layers, @drifts, @segments, @falls, @edge, @stride)
}

// The check must never stop a run, so these reach the ends of all that a scenario can have.
test "the tables pass their check for grains of any size, and layers and winds of any kind" (
  seed: u64,
) {
  var rng = random.new(seed), tops = List<Int>()
  for _ in 0..rng.between(1, 16) {
    tops.push(
      [
        1,
        100_000,
        rng.between(1, 100_000),
        2750 * rng.between(1, 16) + rng.between(-1, 1),
      ][rng.below(4)]
    )
  }

  tops.sort()
  tops.dedup()
  winds = tops.map(top => Layer {
    top,
    bearing: [90.0 * F64(rng.below(5)), 360.0 * rng.float()][rng.below(2)],
    knots: [0.0, 400.0, 400.0 * rng.float()][rng.below(3)],
  })

  for micrometers in [
    0.1,
    64_000.0,
    0.1 + 0.1 * rng.float(),
    0.1 * F64(640_000.0).pow(rng.float()),
  ] {
    expect Course.new(winds, micrometers, [F32(1500.0), 4_500_000.0][rng.below(2)]).is_fit()
  }
}

test "the check refuses margins that are too narrow" {
  winds = [
    Layer { top: 3000, bearing: 0.0, knots: 50.0 },
    Layer { top: 9000, bearing: 90.0, knots: 9.0 },
  ]
  Course { layers, drifts, segments, falls, edge, stride } = Course.new(winds, 100.0, 1e6)
  var shallow = copy segments
  shallow.sinks[3] -= 1.0
  expect not is_fit_for_gliding(layers, drifts, shallow, falls, edge, stride)
  expect not is_fit_for_gliding(layers, drifts, segments, falls, edge, stride - 1.0)
}
