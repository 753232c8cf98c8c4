#!/bin/sh
# Runs the built program, $PROGRAM, on the load that it's tuned for. The checksums are of what the
# program wrote before it was tuned, so they only change when the physics or the picture is meant to.
. "$(dirname "$0")/helpers.sh"

"$PROGRAM" "$project/examples/two-days.txt" --particles 20000000 --radius 3000 \
  --square 10 $(for hour in $(seq 3 3 48); do echo "--at ${hour}h"; done) > report

[ "$(cksum < report)" = "838715851 2230" ]
[ "$(grep '^<path' ash.svg | cksum)" = "2084490582 172046" ]

# This one is of the whole picture, whose later maps say that ash is off them.
[ "$(cksum < ash.svg)" = "2176065711 186349" ]
