#!/bin/sh
# Input that's refused, and some like it that isn't.
. "$(dirname "$0")/helpers.sh"

cat > plain <<END
height 9 km
duration 6 h
grain 10 um 100 %
wind below 9 km from 270 at 40 kt
END

printf 'mass 500.000 t\n' | cat plain - > scenario
check_refused 1 "scenario:5: .*thousands" scenario --at 6h --advisory

printf '# a small test\rmass 5 t\n' | cat plain - > scenario
check_refused 1 "scenario:5: .*line break" scenario --at 6h --advisory

sed "2s/\$/ # a small test$(printf '\342\200\250')mass 5 t/" plain > scenario  # That's U+2028.
check_refused 1 "scenario:2: .*line break" scenario --at 6h --advisory

# Nothing here could be misread.
printf '%b\r\n' '# Eldgos í Öskju,\tæfing' 'height 9.000 km' 'duration 6 h' 'grain 10 um 100 %' \
  'wind below 9.000 km from 270 at 40 kt' 'mass 1234.567 t # not 500.000' > scenario
check scenario --at 6h --above 0.002 <<END
Ash in kg   Released   Airborne  Fallen  Off the map
T+06:00    1,234,567  1,234,129     438            0

km² above 0.002 mg/m³  SFC-FL200  FL200-FL350  FL350-FL550
T+06:00                   22,600       25,400            0
END
