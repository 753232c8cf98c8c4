#!/bin/sh
# An advisory with thousands of polygons.
. "$(dirname "$0")/helpers.sh"

# Light winds from all around scatter single particles over the finest of the widest maps. It takes
# well under a second, so the time limit only catches a change for the much worse.
cat > scenario <<END
height 40 km
duration 200 h
mass 1000 t
grain 0.1 um 100 %
END
for layer in $(seq 16); do
  echo "wind below $((8 + 2 * layer)) km from $((layer * 157 % 360)) at 9 kt" >> scenario
done

timeout 30 "$PROGRAM" scenario --advisory --particles 6000 --radius 3000 --square 6 --band 0-1450 \
  --above 0 --at 180h --at 200h --at 220h > report
polygons=$(grep -c '^SFC/FL1450 N[0-9]' report)
[ "$polygons" -gt 3000 ]
[ "$(grep -c stroke-dasharray ash.svg)" -eq "$polygons" ]

# Half degrees would flatten most of those, so nearly every polygon has to be moved outward.
timeout 30 "$PROGRAM" scenario --advisory --particles 6000 --radius 3000 --square 6 --band 0-1450 \
  --above 0 --at 180h --at 200h --at 220h --round 30 -o round.svg > report
[ "$(grep -cE '^SFC/FL1450(( -)? [NS][0-9]{2}[03]0 [EW][0-9]{3}[03]0)+$' report)" -eq "$polygons" ]
cmp ash.svg round.svg
