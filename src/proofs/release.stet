// Why carrying remainders gives the births and masses that dividing does.
part of release

pub proof fn one_more_particle(release: Release, particle: Int, now: Minute) {
  require 0 <= particle < release.particles
  claim release.released_below(particle + 1, now) - release.released_below(particle, now)
    == if release.birth_of(particle) < now { release.mass_of(particle) } else { 0 }
  claim 0 <= release.birth_of(particle) < release.duration

  prove (particle < (min(now, release.duration) * release.particles).ceil_div(release.duration))
    == (release.birth_of(particle) < now)
}

// Each step of a long division adds the same whole part and remainder, and may carry 1.
proof fn carries(total: Int, count: Int, steps: Int) {
  spec owed = steps * (total % count) % count + total % count

  require total >= 0, count > 0, steps >= 0

  claim (steps + 1) * total / count == steps * total / count + total / count + Int(owed >= count)
  claim (steps + 1) * (total % count) % count == owed - count * Int(owed >= count)

  splits(
    steps * total,
    count,
    steps * (total / count) + steps * (total % count) / count,
    steps * (total % count) % count,
  )
}

proof fn splits(n: Int, count: Int, quotient: Int, remainder: Int) {
  require n >= 0, 0 <= remainder < count, n == quotient * count + remainder
  claim n / count == quotient, n % count == remainder
}
