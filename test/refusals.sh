#!/bin/sh
# Input that's refused, and some like it that isn't.
. "$(dirname "$0")/helpers.sh"

cat > plain <<END
height 9 km
duration 6 h
grain 10 um 100 %
wind below 9 km from 270 at 40 kt
END

printf 'mass 500.000 t\n' | cat plain - > scenario
check_refused 1 "scenario:5: .*thousands" scenario --at 6h --advisory

printf '# a small test\rmass 5 t\n' | cat plain - > scenario
check_refused 1 "scenario:5: .*line break" scenario --at 6h --advisory

sed "2s/\$/ # a small test$(printf '\342\200\250')mass 5 t/" plain > scenario  # That's U+2028.
check_refused 1 "scenario:2: .*line break" scenario --at 6h --advisory

# Nothing here could be misread.
printf '%b\r\n' '# Eldgos í Öskju,\tæfing' 'height 9.000 km' 'duration 6 h' 'grain 10 um 100 %' \
  'wind below 9.000 km from 270 at 40 kt' 'mass 1234.567 t # not 500.000' > scenario
check scenario --at 6h --above 0.002 <<END
Ash in kg   Released   Airborne  Fallen  Off the map
T+06:00    1,234,567  1,234,129     438            0

km² above 0.002 mg/m³  SFC-FL200  FL200-FL350  FL350-FL550
T+06:00                   22,600       25,400            0
END

# A scenario can have sixteen layers, and this has seventeen.
cp plain scenario
for km in $(seq 10 25); do echo "wind below $km km from 270 at 40 kt" >> scenario; done
check_refused 1 "scenario:.*16" scenario

check_refused 2 "--round needs --advisory" plain --round 20
check_refused 2 "the picture would overwrite the scenario" plain -o ./plain
check_refused 2 "--radius can be at most 500 times --square" plain --radius 1001 --square 2

# A kilometer less is the widest map of those squares, and the scenario wasn't overwritten.
check plain --at 90m --radius 1000 --square 2 --above 2 --particles 200000 <<END
Ash in kg     Released     Airborne  Fallen  Off the map
T+01:30    346,795,004  346,767,262  27,742            0

km² above 2 mg/m³  SFC-FL200  FL200-FL350  FL350-FL550
T+01:30                4,132        4,452            0
END
