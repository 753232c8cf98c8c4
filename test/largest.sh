#!/bin/sh
# Every size at its limit.
. "$(dirname "$0")/helpers.sh"

cat > scenario <<END
start 2099-12-31 23:59 UTC
height 40 km
duration 8784 h
mass 1e13 t
grain 0.1 um 50 %
grain 64000 um 50 %
END
for layer in $(seq 16); do
  echo "wind below $((layer * 3)) km from $((layer * 22)) at 400 kt" >> scenario
done

"$PROGRAM" scenario --particles 100000000 --radius 3000 --square 6 --at 8784h \
  --band 0-1450 --above 1000 --advisory > report

# The shell's integers are exact at this size, where awk's aren't.
sed -n 2p report | tr -d , > ledger
read -r _ released airborne fallen off_map < ledger
[ "$released" -eq 10000000000000000 ]
[ "$released" -eq $((airborne + fallen + off_map)) ]
[ "$airborne" -gt 0 ]
[ "$fallen" -gt 0 ]
[ "$off_map" -gt 0 ]
grep -q '<path d="M.*<title>SFC-FL1450</title>' ash.svg
grep -q '^FCST VA CLD T+8784:00 01/2359Z$' report
grep -q '^SFC/FL1450 N[0-9]' report

# With no --band, the same ash is counted, and what's left out is mentioned.
"$PROGRAM" scenario --particles 100000000 --radius 3000 --square 6 --at 8784h \
  --above 1000 --advisory > usual
[ "$(sed -n 2p usual)" = "$(sed -n 2p report)" ]
[ "$(grep -c '^RMK: ' usual)" -eq 2 ]
[ "$(grep -c 'is left out<' ash.svg)" -eq 3 ]
