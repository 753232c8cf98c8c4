fn position_at(latitude: F64, longitude: F64, step: Step = 1) -> Text {
  "{Position.nearest(Location { latitude, longitude }, step)}"
}

test "a position is to the nearest minute, which is never 60" {
  expect position_at(63.63, -19.62) == "N6338 W01937"
  expect position_at(63.9916, -19.9916) == "N6359 W01959"
  expect position_at(63.9917, -19.9917) == "N6400 W02000"
  expect position_at(89.999, 99.999) == "N9000 E10000"
  expect position_at(-5.5, 3.05) == "S0530 E00303"
}

test "after rounding, the equator is N, and 0° and 180° are E" {
  expect position_at(each(-0.008, 0.0, 0.008), each(-0.008, 0.0, 0.008)) == "N0000 E00000"
  expect position_at(-0.009, -0.009) == "S0001 W00001"
  expect position_at(80.0, each(-180.008, -180.0, -179.992, 179.992, 180.0)) == "N8000 E18000"
  expect position_at(80.0, -179.99) == "N8000 W17959"
  expect position_at(80.0, -180.01) == "N8000 E17959"
}

test "the exact place is rounded, and not its whole minutes" {
  expect position_at(63.0 + 44.8 / 60.0, -19.0 - 56.0 / 60.0, 10) == "N6340 W02000"
}

test "in round figures too, minutes are never 60, the equator is N, and 0° and 180° are E" {
  step = Step(each(5, 10, 15, 30))
  expect position_at(63.96, -19.96, step) == "N6400 W02000"
  expect position_at(each(-0.04, 0.04), each(-0.04, 0.04), step) == "N0000 E00000"
  expect position_at(89.96, each(-180.04, -179.96, 179.96), step) == "N9000 E18000"
  expect position_at(-0.52, -180.52, step) == "S0030 E17930"
}

test "each step has its own nearest multiples" {
  expect [1, 5, 10, 15, 30].map(step => position_at(63.63, -19.38, Step(step)))
    == ["N6338 W01923", "N6340 W01925", "N6340 W01920", "N6345 W01930", "N6330 W01930"]
}
