#!/bin/sh
# The advisory's corners with each --round.
. "$(dirname "$0")/helpers.sh"

# An ordinary exercise.
check "$example" --advisory --round 5 <<END
Ash in kg       Released       Airborne         Fallen  Off the map
T+06:00    4,577,502,406  4,215,330,423    362,171,983            0
T+12:00    9,155,004,816  7,970,411,274  1,184,593,542            0
T+18:00    9,155,004,816  7,260,962,505  1,894,042,311            0

km² above 0.2 mg/m³  SFC-FL200  FL200-FL350  FL350-FL550
T+06:00                 89,400       95,900       43,600
T+12:00                318,500      317,100      119,100
T+18:00                580,800      569,800      187,800

VA ADVISORY
STATUS: EXER
PSN: N6338 W01937
ERUPTION: 20100414/0900Z
ASH ABOVE: 0.2 MG/M3
SIDES: STRAIGHT ONLY ON AN AZIMUTHAL EQUIDISTANT CHART CENTERED ON PSN
FCST VA CLD T+06:00 14/1500Z
SFC/FL200 N6345 W02025 - N6345 W01745 - N6140 W01155 - N6030 W01215 - N6040 W01630 - N6115 W02040 - N6235 W02150
FL200/350 N6355 W01955 - N6335 W01225 - N6250 W01045 - N6200 W01020 - N6045 W01040 - N6030 W01450 - N6315 W01955
FL350/550 N6400 W01635 - N6345 W01205 - N6255 W01100 - N6200 W01115 - N6205 W01350 - N6320 W01955 - N6355 W01955
FCST VA CLD T+12:00 14/2100Z
SFC/FL200 N6405 W02005 - N6010 W00510 - N5855 W00540 - N5720 W00840 - N5825 W01545 - N5945 W02145 - N6140 W02250
FL200/350 N6355 W02135 - N6305 W00805 - N6205 W00400 - N5945 W00245 - N5810 W00330 - N5740 W00605 - N5750 W01055
FL350/550 N6355 W01350 - N6300 W00440 - N6055 W00355 - N6015 W00445 - N6120 W00950 - N6310 W01955 - N6355 W01955
FCST VA CLD T+18:00 15/0300Z
SFC/FL200 N6245 W02200 - N6030 W00545 - N5555 W00105 - N5445 W00205 - N5455 W00820 - N5600 W01505 - N5845 W02400
FL200/350 N6345 W01235 - N6025 E00250 - N5655 E00330 - N5430 E00200 - N5445 W00545 - N5650 W00940 - N6050 W01510
FL350/550 N6350 W01335 - N6320 W00635 - N6155 E00120 - N5910 E00230 - N5810 E00110 - N6145 W01150 - N6245 W01350
END
check "$example" --advisory --round 10 --at 6h <<END
Ash in kg       Released       Airborne       Fallen  Off the map
T+06:00    4,577,502,406  4,215,330,423  362,171,983            0

km² above 0.2 mg/m³  SFC-FL200  FL200-FL350  FL350-FL550
T+06:00                 89,400       95,900       43,600

VA ADVISORY
STATUS: EXER
PSN: N6338 W01937
ERUPTION: 20100414/0900Z
ASH ABOVE: 0.2 MG/M3
SIDES: STRAIGHT ONLY ON AN AZIMUTHAL EQUIDISTANT CHART CENTERED ON PSN
FCST VA CLD T+06:00 14/1500Z
SFC/FL200 N6350 W02020 - N6350 W01750 - N6140 W01200 - N6030 W01210 - N6040 W01630 - N6120 W02040 - N6230 W02150
FL200/350 N6400 W02000 - N6340 W01230 - N6250 W01040 - N6200 W01020 - N6040 W01040 - N6030 W01450 - N6310 W02000
FL350/550 N6400 W01640 - N6340 W01200 - N6300 W01100 - N6200 W01120 - N6210 W01350 - N6320 W02000 - N6350 W02000
END
check "$example" --advisory --round 1 --at 6h <<END
Ash in kg       Released       Airborne       Fallen  Off the map
T+06:00    4,577,502,406  4,215,330,423  362,171,983            0

km² above 0.2 mg/m³  SFC-FL200  FL200-FL350  FL350-FL550
T+06:00                 89,400       95,900       43,600

VA ADVISORY
STATUS: EXER
PSN: N6338 W01937
ERUPTION: 20100414/0900Z
ASH ABOVE: 0.2 MG/M3
SIDES: STRAIGHT ONLY ON AN AZIMUTHAL EQUIDISTANT CHART CENTERED ON PSN
FCST VA CLD T+06:00 14/1500Z
SFC/FL200 N6346 W02024 - N6345 W01747 - N6139 W01156 - N6030 W01213 - N6040 W01630 - N6117 W02039 - N6233 W02148
FL200/350 N6355 W01956 - N6335 W01226 - N6249 W01043 - N6201 W01018 - N6045 W01040 - N6031 W01451 - N6314 W01955
FL350/550 N6401 W01635 - N6343 W01203 - N6256 W01100 - N6159 W01116 - N6207 W01348 - N6321 W01955 - N6355 W01956
END

# Two corners round to 0°, which is east.
cat > scenario <<END
vent 64.42 N 17.33 W
height 8 km
duration 1 h
mass 200000 t
grain 5 um 100 %
wind below 8 km from 270 at 60 kt
END
check scenario --advisory --round 15 --at 540m --band 200-350 --band 350-550 \
  --particles 20000 --square 20 --seed 15 <<END
Ash in kg     Released     Airborne   Fallen  Off the map
T+09:00    200,000,000  199,760,000  240,000            0

km² above 0.2 mg/m³  FL200-FL350  FL350-FL550
T+09:00                   22,000            0

VA ADVISORY
STATUS: EXER
PSN: N6425 W01720
ASH ABOVE: 0.2 MG/M3
SIDES: STRAIGHT ONLY ON AN AZIMUTHAL EQUIDISTANT CHART CENTERED ON PSN
FCST VA CLD T+09:00
FL200/350 N6400 E00100 - N6330 E00400 - N6230 E00415 - N6215 E00245 - N6230 E00000 - N6300 W00030 - N6345 E00000
FL350/550 NO VA EXP
END

# Half degrees.
cat > scenario <<END
vent 63.98 N 19.7 W
start 2027-03-01 06:07 UTC
height 5 km
duration 1 h
mass 50000 t
grain 10 um 100 %
wind below 5 km from 350 at 30 kt
END
check scenario --advisory --round 30 --at 2h --particles 20000 --square 20 --seed 0 <<END
Ash in kg    Released    Airborne  Fallen  Off the map
T+02:00    50,000,000  49,960,000  40,000            0

km² above 0.2 mg/m³  SFC-FL200  FL200-FL350  FL350-FL550
T+02:00                  5,600            0            0

VA ADVISORY
STATUS: EXER
PSN: N6359 W01942
ERUPTION: 20270301/0607Z
ASH ABOVE: 0.2 MG/M3
SIDES: STRAIGHT ONLY ON AN AZIMUTHAL EQUIDISTANT CHART CENTERED ON PSN
FCST VA CLD T+02:00 01/0807Z
SFC/FL200 N6400 W02000 - N6400 W01900 - N6330 W01830 - N6230 W01830 - N6230 W02000
FL200/350 NO VA EXP
FL350/550 NO VA EXP
END

# A corner past the pole rounds to 180°, which is east too.
cat > scenario <<END
vent 71.08 N 8.17 W
height 10 km
duration 2 h
mass 300000 t
grain 5 um 100 %
wind below 10 km from 179 at 110 kt
END
check scenario --advisory --round 10 --at 14h --band 200-350 --radius 3000 --square 25 \
  --particles 20000 --seed 39 <<END
Ash in kg     Released     Airborne   Fallen  Off the map
T+14:00    300,000,000  299,745,000  255,000            0

km² above 0.2 mg/m³  FL200-FL350
T+14:00                   56,875

VA ADVISORY
STATUS: EXER
PSN: N7105 W00810
ASH ABOVE: 0.2 MG/M3
SIDES: STRAIGHT ONLY ON AN AZIMUTHAL EQUIDISTANT CHART CENTERED ON PSN
FCST VA CLD T+14:00
FL200/350 N8250 E18000 - N8250 E17020 - N8700 E16800 - N8720 E17220 - N8710 W17030 - N8640 W16920 - N8430 W17430
END

# The nearest half degrees would flatten this speck.
cat > scenario <<END
height 3 km
duration 1 h
mass 100 t
grain 10 um 100 %
wind below 3 km from 0 at 0 kt
END
check_warned "$few_particles" scenario --advisory --round 30 --at 1m --above 0 --band 0-50 \
  --particles 1000 <<END
Ash in kg  Released  Airborne  Fallen  Off the map
T+00:01       1,700     1,700       0            0

km² above 0 mg/m³  SFC-FL050
T+00:01                  100

VA ADVISORY
STATUS: EXER
PSN: N6454 W01836
ASH ABOVE: 0 MG/M3
SIDES: STRAIGHT ONLY ON AN AZIMUTHAL EQUIDISTANT CHART CENTERED ON PSN
FCST VA CLD T+00:01
SFC/FL050 N6500 W01900 - N6500 W01830 - N6430 W01800 - N6430 W01900
END

# Both remarks follow the rounded polygons.
cat > scenario <<END
height 35 km
duration 1 h
mass 9000000 t
grain 10 um 70 %
grain 2000 um 30 %
wind below 12 km from 270 at 40 kt
wind below 35 km from 90 at 20 kt
END
check_warned "$high_column" scenario --advisory --round 5 --at 0m --at 3h --radius 150 \
  --particles 50000 --above 10 <<END
Ash in kg       Released       Airborne         Fallen  Off the map
T+00:00                0              0              0            0
T+03:00    9,000,000,000  5,635,080,000  2,700,000,000  664,920,000

km² above 10 mg/m³  SFC-FL200  FL200-FL350  FL350-FL550
T+00:00                     0            0            0
T+03:00                   100          700        4,200

VA ADVISORY
STATUS: EXER
PSN: N6454 W01836
ASH ABOVE: 10 MG/M3
SIDES: STRAIGHT ONLY ON AN AZIMUTHAL EQUIDISTANT CHART CENTERED ON PSN
FCST VA CLD T+00:00
SFC/FL200 NO VA EXP
FL200/350 NO VA EXP
FL350/550 NO VA EXP
FCST VA CLD T+03:00
SFC/FL200 N6500 W01545 - N6500 W01505 - N6445 W01505 - N6445 W01545
FL200/350 N6505 W01555 - N6505 W01505 - N6435 W01510 - N6435 W01545 - N6440 W01600
FL350/550 N6520 W02030 - N6510 W01935 - N6440 W01935 - N6430 W02010 - N6430 W02120 - N6445 W02140 - N6510 W02140
FL350/550 N6505 W01545 - N6505 W01505 - N6440 W01510 - N6440 W01545 - N6445 W01600 - N6500 W01555
RMK: ASH ABOVE FL550 IS LEFT OUT
RMK: ASH OFF THE MAP IS LEFT OUT
END
