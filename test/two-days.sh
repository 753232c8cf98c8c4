#!/bin/sh
# The load that the program is tuned for. Making it faster mustn't change any of these checksums.
. "$(dirname "$0")/helpers.sh"

"$PROGRAM" "$project/examples/two-days.txt" --particles 20000000 --radius 3000 \
  --square 10 $(for hour in $(seq 3 3 48); do echo "--at ${hour}h"; done) > report

# The report and the picture's shapes only change with the physics, or with how they're written.
[ "$(cksum < report)" = "838715851 2230" ]
[ "$(grep '^<path' ash.svg | cksum)" = "2084490582 172046" ]

# The whole picture also changes with its layout and lettering, such as the notes under its maps.
[ "$(cksum < ash.svg)" = "2176065711 186349" ]
