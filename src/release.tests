import ./scenario

fn eruption(tonnes: Str, grains: Str) -> Scenario {
  scenario.parse(
    "height 9 km\nduration 2 h\nmass {tonnes} t\n{grains}\nwind below 9 km from 0 at 0 kt"
  )
}

test "grain sizes get mass and particles by their shares" {
  releases = plan(eruption("1", "grain 1 um 33.33 %\ngrain 2 um 0 %\ngrain 3 um 66.67 %"), 100)
  expect releases.map(release => (release.mass, release.particles))
    == [(333, 34), (0, 1), (667, 67)]
}

test "the least and the greatest mass are shared out whole" {
  parsed = eruption(each("0.001", "1e13"), "grain 1 um 0.0001 %\ngrain 2 um 99.9999 %")
  releases = plan(parsed, each(1, max_particles))
  expect releases.sum(release => release.released_by(120)) == parsed.mass
}

test "ash comes out at an even rate, to within a particle" (
  mass: Kilograms,
  particles: Particles,
  duration: Minute,
  now: Minute,
) {
  release = Release { micrometers: 1.0, mass, particles, duration: max(duration, 1) }
  even = F64(mass) * F64(min(now, release.duration)) / F64(release.duration)
  expect F64(release.released_by(now)).is_near(even, F64(mass / particles) + 8.0)
}

test "a particle is counted once it has taken a step" {
  release = Release { micrometers: 1.0, mass: 10, particles: 4, duration: 6 }
  expect List.filled_by(4, particle => release.birth(particle)) == [0, 1, 3, 4]
  expect List.filled_by(8, now => release.born_by(now)) == [0, 1, 2, 2, 3, 4, 4, 4]
  expect List.filled_by(8, now => release.released_by(now)) == [0, 2, 5, 5, 7, 10, 10, 10]
}

test "carrying remainders gives the births and masses that dividing does" (
  mass: Kilograms,
  particles: Particles,
  duration: Minute,
  place: Particles,
) {
  release = Release { micrometers: 1.0, mass, particles, duration: max(duration, 1) }
  first = place % particles
  release.each_particle(first, min(first + 50, particles), (i, birth, is_heavy) => {
    expect birth == release.birth(first + i)
    expect mass / particles + Int(is_heavy)
      == release.mass_of_first(first + i + 1) - release.mass_of_first(first + i)
  })
}
