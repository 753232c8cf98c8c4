#!/bin/sh
# A seed has to give the same report and picture on any number of cores, and with any vectors. The
# built program, $PROGRAM, uses the widest that this machine has. It's compared with a build that
# stops at AVX2, and with a development build, which moves one lane at a time as the tests do.
. "$(dirname "$0")/helpers.sh"

here="$PWD"
(cd "$project" && stet build --no-avx512 -o "$here/narrow" && stet build --dev -o "$here/scalar")

# Thin layers and fast falls creep, and the rest glide up to the ceiling, the ground and the edge.
cat > rough <<END
height 40 km
duration 3 h
mass 3000000.007 t
grain 0.1 um 30 %
grain 60 um 40 %
grain 400 um 20 %
grain 64000 um 10 %
wind below 0.01 km from 10 at 5 kt
wind below 0.2 km from 200 at 30 kt
wind below 12 km from 130 at 90 kt
wind below 12.05 km from 0 at 400 kt
wind below 30 km from 230 at 200 kt
wind below 40 km from 320 at 350 kt
END

compare() {
  STET_CORES=1 "$here/scalar" "$@" --seed 7 -o expected.svg > expected
  grep -q '<path d="M.*<title>' expected.svg
  for program in "$PROGRAM" "$here/narrow"; do
    for cores in 1 2 3 64; do  # A run takes no more cores than the machine has.
      STET_CORES=$cores "$program" "$@" --seed 7 -o actual.svg > actual
      cmp expected actual
      cmp expected.svg actual.svg
    done
  done
}

compare "$project/examples/two-days.txt" --particles 60000 --radius 3000 --at 5h --at 30h --at 48h
compare rough --particles 100000 --band 0-500 --band 500-1450 --above 2 --at 100m --at 7h
compare rough --particles 3000 --above 0 --at 100m --at 7h --advisory

# With this many times, batches are kept from one leg to the next.
compare rough --particles 30000 --radius 400 $(for minute in $(seq 2 2 280); do echo "--at ${minute}m"; done)
