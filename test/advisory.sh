#!/bin/sh
# The advisory's dates and polygons.
. "$(dirname "$0")/helpers.sh"

# An ordinary exercise.
check "$example" --advisory <<END
Ash in kg       Released       Airborne         Fallen  Off the map
T+06:00    4,577,502,406  4,215,330,423    362,171,983            0
T+12:00    9,155,004,816  7,970,411,274  1,184,593,542            0
T+18:00    9,155,004,816  7,260,962,505  1,894,042,311            0

km² above 0.2 mg/m³  SFC-FL200  FL200-FL350  FL350-FL550
T+06:00                 89,400       95,900       43,600
T+12:00                318,500      317,100      119,100
T+18:00                580,800      569,800      187,800

VA ADVISORY
STATUS: EXER
PSN: N6338 W01937
ERUPTION: 20100414/0900Z
ASH ABOVE: 0.2 MG/M3
SIDES: STRAIGHT ONLY ON AN AZIMUTHAL EQUIDISTANT CHART CENTERED ON PSN
FCST VA CLD T+06:00 14/1500Z
SFC/FL200 N6346 W02024 - N6345 W01747 - N6139 W01156 - N6030 W01213 - N6040 W01630 - N6117 W02039 - N6233 W02148
FL200/350 N6355 W01956 - N6335 W01226 - N6249 W01043 - N6201 W01018 - N6045 W01040 - N6031 W01451 - N6314 W01955
FL350/550 N6401 W01635 - N6343 W01203 - N6256 W01100 - N6159 W01116 - N6207 W01348 - N6321 W01955 - N6355 W01956
FCST VA CLD T+12:00 14/2100Z
SFC/FL200 N6405 W02006 - N6009 W00509 - N5854 W00541 - N5718 W00840 - N5823 W01546 - N5943 W02145 - N6140 W02249
FL200/350 N6356 W02133 - N6305 W00805 - N6203 W00359 - N5943 W00246 - N5812 W00332 - N5738 W00606 - N5751 W01055
FL350/550 N6356 W01349 - N6258 W00439 - N6055 W00355 - N6017 W00444 - N6122 W00948 - N6310 W01955 - N6356 W01956
FCST VA CLD T+18:00 15/0300Z
SFC/FL200 N6245 W02159 - N6030 W00545 - N5553 W00107 - N5443 W00204 - N5455 W00820 - N5601 W01505 - N5844 W02401
FL200/350 N6344 W01235 - N6023 E00252 - N5657 E00329 - N5432 E00159 - N5445 W00545 - N5652 W00939 - N6049 W01512
FL350/550 N6349 W01336 - N6321 W00636 - N6155 E00121 - N5911 E00229 - N5808 E00111 - N6145 W01151 - N6243 W01349
END

# The cloud parts in three, and leaves the map after a leap day.
cat > scenario <<END
vent 63.63 N 19.05 W
start 2028-02-28 22:45 UTC
height 6 km
duration 1 h
mass 200000 t
grain 2 um 100 %
wind below 2 km from 90 at 30 kt
wind below 4 km from 180 at 25 kt
wind below 6 km from 290 at 50 kt
END
check scenario --advisory --at 75m --at 5h --at 26h --band 0-200 --radius 400 --above 2 \
  --particles 200000 <<END
Ash in kg     Released     Airborne   Fallen  Off the map
T+01:15    200,000,000  199,971,000   29,000            0
T+05:00    200,000,000  162,318,000  176,000   37,506,000
T+26:00    200,000,000            0  280,000  199,720,000

km² above 2 mg/m³  SFC-FL200
T+01:15                7,600
T+05:00                9,600
T+26:00                    0

VA ADVISORY
STATUS: EXER
PSN: N6338 W01903
ERUPTION: 20280228/2245Z
ASH ABOVE: 2 MG/M3
SIDES: STRAIGHT ONLY ON AN AZIMUTHAL EQUIDISTANT CHART CENTERED ON PSN
FCST VA CLD T+01:15 29/0000Z
SFC/FL200 N6424 W01922 - N6424 W01844 - N6329 W01620 - N6301 W01622 - N6302 W01746 - N6325 W02046 - N6345 W02047
FCST VA CLD T+05:00 29/0345Z
SFC/FL200 N6555 W01943 - N6555 W01823 - N6539 W01804 - N6517 W01805 - N6456 W01831 - N6508 W02001 - N6539 W02002
SFC/FL200 N6345 W02439 - N6347 W02326 - N6326 W02323 - N6320 W02334 - N6318 W02434 - N6323 W02447 - N6339 W02450
SFC/FL200 N6238 W01241 - N6232 W01056 - N6139 W01110 - N6141 W01156 - N6154 W01239 - N6200 W01249
RMK: ASH OFF THE MAP IS LEFT OUT
FCST VA CLD T+26:00 01/0045Z
SFC/FL200 NO VA EXP
RMK: ASH OFF THE MAP IS LEFT OUT
END

# Some specks are joined, and some stay apart.
cat > scenario <<END
height 3 km
duration 1 h
mass 100 t
grain 10 um 100 %
wind below 3 km from 0 at 0 kt
END
check_warned "$few_particles" scenario --advisory --at 12h --at 24h --band 0-200 --above 0 \
  --particles 12 --seed 7 <<END
Ash in kg  Released  Airborne  Fallen  Off the map
T+12:00     100,000   100,000       0            0
T+24:00     100,000   100,000       0            0

km² above 0 mg/m³  SFC-FL200
T+12:00                1,200
T+24:00                1,200

VA ADVISORY
STATUS: EXER
PSN: N6454 W01836
ASH ABOVE: 0 MG/M3
SIDES: STRAIGHT ONLY ON AN AZIMUTHAL EQUIDISTANT CHART CENTERED ON PSN
FCST VA CLD T+12:00
SFC/FL200 N6534 W01829 - N6534 W01750 - N6518 W01751 - N6518 W01830
SFC/FL200 N6529 W01948 - N6529 W01909 - N6513 W01908 - N6513 W01947
SFC/FL200 N6510 W01934 - N6502 W01726 - N6446 W01726 - N6419 W01740 - N6414 W01842 - N6413 W01919 - N6451 W01933
SFC/FL200 N6502 W01713 - N6501 W01635 - N6445 W01636 - N6446 W01714
FCST VA CLD T+24:00
SFC/FL200 N6540 W01935 - N6540 W01856 - N6524 W01855 - N6523 W01934
SFC/FL200 N6534 W01816 - N6534 W01737 - N6513 W01738 - N6513 W01817
SFC/FL200 N6502 W01921 - N6502 W01842 - N6446 W01752 - N6419 W01752 - N6408 W01855 - N6408 W01932 - N6448 W01952
SFC/FL200 N6502 W01726 - N6501 W01647 - N6445 W01648 - N6446 W01726
SFC/FL200 N6440 W02036 - N6440 W01958 - N6424 W01957 - N6424 W02035
END

# The cloud passes the pole, and lies across 180°.
cat > scenario <<END
vent 71.08 N 8.17 W
start 2026-12-31 18:00 UTC
height 10 km
duration 2 h
grain 5 um 100 %
wind below 10 km from 181 at 110 kt
END
check scenario --advisory --at 6h --at 13h --band 200-350 --radius 3000 --square 25 \
  --particles 200000 <<END
Ash in kg     Released     Airborne   Fallen  Off the map
T+06:00    715,987,031  715,686,315  300,716            0
T+13:00    715,987,031  715,271,043  715,988            0

km² above 0.2 mg/m³  FL200-FL350
T+06:00                   48,125
T+13:00                   70,000

VA ADVISORY
STATUS: EXER
PSN: N7105 W00810
ERUPTION: 20261231/1800Z
ASH ABOVE: 0.2 MG/M3
SIDES: STRAIGHT ONLY ON AN AZIMUTHAL EQUIDISTANT CHART CENTERED ON PSN
FCST VA CLD T+06:00 01/0000Z
FL200/350 N8231 W00943 - N8230 W00312 - N8202 W00152 - N8057 W00237 - N7803 W00502 - N7804 W01014 - N8217 W01120
FCST VA CLD T+13:00 01/0700Z
FL200/350 N8417 E16648 - N8446 E16000 - N8827 E12745 - N8905 E12753 - N8920 E16955 - N8849 W16733 - N8445 E17622
END

# A start alone writes no advisory.
cat > scenario <<END
start 2010-04-14 09:00 UTC
height 3 km
duration 1 h
mass 100 t
grain 10 um 100 %
wind below 3 km from 0 at 0 kt
END
check_warned "$few_particles" scenario --at 2h --above 0 --particles 1000 <<END
Ash in kg  Released  Airborne  Fallen  Off the map
T+02:00     100,000    99,700     300            0

km² above 0 mg/m³  SFC-FL200  FL200-FL350  FL350-FL550
T+02:00                4,000            0            0
END

# The bands are written by name and keep their order. The times are put in order, once each.
cat > scenario <<END
height 35 km
duration 1 h
mass 9000000 t
grain 10 um 70 %
grain 2000 um 30 %
wind below 12 km from 270 at 40 kt
wind below 35 km from 90 at 20 kt
END
check scenario --advisory --at 2h --at 60m --at 1h --band FL1000-FL1450 \
  --band SFC-FL200 --band FL100-FL250 --above 100 --particles 50000 <<END
Ash in kg       Released       Airborne         Fallen  Off the map
T+01:00    9,000,000,000  7,899,840,000  1,100,160,000            0
T+02:00    9,000,000,000  6,300,000,000  2,700,000,000            0

km² above 100 mg/m³  FL1000-FL1450  SFC-FL200  FL100-FL250
T+01:00                      1,100        700          400
T+02:00                      1,300          0            0

VA ADVISORY
STATUS: EXER
PSN: N6454 W01836
ASH ABOVE: 100 MG/M3
SIDES: STRAIGHT ONLY ON AN AZIMUTHAL EQUIDISTANT CHART CENTERED ON PSN
FCST VA CLD T+01:00
FL1000/1450 N6507 W01934 - N6507 W01817 - N6446 W01817 - N6441 W01830 - N6440 W01933 - N6446 W01946 - N6502 W01946
SFC/FL200 N6507 W01830 - N6507 W01738 - N6446 W01739 - N6440 W01752 - N6441 W01842 - N6446 W01855 - N6502 W01855
FL100/250 N6502 W01855 - N6502 W01751 - N6446 W01752 - N6440 W01804 - N6441 W01842 - N6446 W01855
FCST VA CLD T+02:00
FL1000/1450 N6507 W02025 - N6507 W01908 - N6502 W01855 - N6446 W01855 - N6440 W01908 - N6440 W02023
SFC/FL200 NO VA EXP
FL100/250 NO VA EXP
END
