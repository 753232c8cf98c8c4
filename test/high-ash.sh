#!/bin/sh
# Ash above FL550, and the warnings, remarks and notes about it.
. "$(dirname "$0")/helpers.sh"

# The column is below FL550, and some ash drifts above it.
cat > scenario <<END
height 16.5 km
duration 6 h
grain 10 um 100 %
wind below 16.5 km from 270 at 40 kt
END
check_warned "$high_drift" scenario --advisory --at 2h --at 3h --at 18h --radius 1200 <<END
Ash in kg        Released        Airborne      Fallen    Off the map
T+02:00     5,720,900,476   5,720,746,013     154,463              0
T+03:00     8,581,333,552   8,580,973,138     360,414              0
T+18:00    17,162,667,105  12,184,875,861  11,773,588  4,966,017,656

km² above 0.2 mg/m³  SFC-FL200  FL200-FL350  FL350-FL550
T+02:00                 10,900       12,500       13,100
T+03:00                 19,500       20,900       22,000
T+18:00                 75,200       81,300       85,400

VA ADVISORY
STATUS: EXER
PSN: N6454 W01836
ASH ABOVE: 0.2 MG/M3
SIDES: STRAIGHT ONLY ON AN AZIMUTHAL EQUIDISTANT CHART CENTERED ON PSN
FCST VA CLD T+02:00
SFC/FL200 N6524 W01528 - N6509 W01425 - N6426 W01432 - N6429 W01727 - N6437 W01855 - N6507 W01855 - N6516 W01751
FL200/350 N6523 W01646 - N6520 W01424 - N6429 W01432 - N6422 W01510 - N6424 W01715 - N6439 W01855 - N6510 W01855
FL350/550 N6523 W01712 - N6520 W01424 - N6421 W01433 - N6424 W01650 - N6431 W01813 - N6440 W01855 - N6509 W01855
FCST VA CLD T+03:00
SFC/FL200 N6528 W01343 - N6508 W01243 - N6428 W01251 - N6412 W01335 - N6431 W01855 - N6507 W01855 - N6521 W01714
FL200/350 N6528 W01554 - N6524 W01318 - N6500 W01232 - N6412 W01242 - N6417 W01542 - N6437 W01855 - N6510 W01855
FL350/550 N6528 W01607 - N6522 W01246 - N6437 W01230 - N6413 W01315 - N6417 W01548 - N6435 W01855 - N6512 W01855
RMK: ASH ABOVE FL550 IS LEFT OUT
FCST VA CLD T+18:00
SFC/FL200 N6441 E00124 - N6348 E00649 - N6144 E00500 - N6225 W00002 - N6320 W00230 - N6425 W00151 - N6447 W00045
FL200/350 N6354 E00655 - N6139 E00455 - N6236 W00117 - N6304 W00202 - N6332 W00223 - N6426 W00150 - N6452 W00001
FL350/550 N6401 E00702 - N6139 E00455 - N6211 E00141 - N6247 W00129 - N6329 W00238 - N6441 W00154 - N6446 E00111
RMK: ASH ABOVE FL550 IS LEFT OUT
RMK: ASH OFF THE MAP IS LEFT OUT
END
check_notes 2 2

# The column is above FL550, but there's no ash up there at first.
cat > scenario <<END
height 17 km
duration 6 h
grain 10 um 100 %
wind below 17 km from 270 at 40 kt
END
check_warned "$high_column" scenario --advisory --at 0m --at 1h <<END
Ash in kg       Released       Airborne  Fallen  Off the map
T+00:00                0              0       0            0
T+01:00    3,237,718,242  3,237,698,816  19,426            0

km² above 0.2 mg/m³  SFC-FL200  FL200-FL350  FL350-FL550
T+00:00                      0            0            0
T+01:00                  5,000        5,100        5,600

VA ADVISORY
STATUS: EXER
PSN: N6454 W01836
ASH ABOVE: 0.2 MG/M3
SIDES: STRAIGHT ONLY ON AN AZIMUTHAL EQUIDISTANT CHART CENTERED ON PSN
FCST VA CLD T+00:00
SFC/FL200 NO VA EXP
FL200/350 NO VA EXP
FL350/550 NO VA EXP
FCST VA CLD T+01:00
SFC/FL200 N6513 W01830 - N6512 W01608 - N6445 W01611 - N6429 W01637 - N6430 W01740 - N6438 W01855 - N6507 W01855
FL200/350 N6520 W01630 - N6501 W01609 - N6437 W01611 - N6429 W01650 - N6430 W01740 - N6438 W01855 - N6511 W01855
FL350/550 N6518 W01738 - N6517 W01608 - N6439 W01611 - N6429 W01637 - N6430 W01752 - N6439 W01855 - N6510 W01855
RMK: ASH ABOVE FL550 IS LEFT OUT
END
check_notes 1 0

# Any --band turns off the warning, the remark and the note.
check scenario --advisory --at 1h --band 350-550 <<END
Ash in kg       Released       Airborne  Fallen  Off the map
T+01:00    3,237,718,242  3,237,698,816  19,426            0

km² above 0.2 mg/m³  FL350-FL550
T+01:00                    5,600

VA ADVISORY
STATUS: EXER
PSN: N6454 W01836
ASH ABOVE: 0.2 MG/M3
SIDES: STRAIGHT ONLY ON AN AZIMUTHAL EQUIDISTANT CHART CENTERED ON PSN
FCST VA CLD T+01:00
FL350/550 N6518 W01738 - N6517 W01608 - N6439 W01611 - N6429 W01637 - N6430 W01752 - N6439 W01855 - N6510 W01855
END
check_notes 0 0

# A much higher column, with no advisory.
cat > scenario <<END
height 20 km
duration 3 h
grain 10 um 50 %
grain 30 um 50 %
wind below 11 km from 270 at 40 kt
wind below 17 km from 250 at 30 kt
wind below 20 km from 90 at 25 kt
END
check_warned "$high_column" scenario <<END
Ash in kg        Released        Airborne       Fallen  Off the map
T+06:00    19,066,496,438  19,057,325,462    9,170,976            0
T+12:00    19,066,496,438  19,024,740,838   41,755,600            0
T+18:00    19,066,496,438  18,965,844,423  100,652,015            0

km² above 0.2 mg/m³  SFC-FL200  FL200-FL350  FL350-FL550
T+06:00                 36,400       48,900       92,900
T+12:00                 59,300      114,600      260,400
T+18:00                 81,100      190,200      455,600
END

# The column is one meter above FL550.
cat > scenario <<END
height 16.765 km
duration 3 h
grain 10 um 50 %
grain 30 um 50 %
wind below 11 km from 270 at 40 kt
wind below 17 km from 250 at 30 kt
wind below 20 km from 90 at 25 kt
END
check_warned "$high_column" scenario --at 6h <<END
Ash in kg       Released       Airborne     Fallen  Off the map
T+06:00    9,167,927,693  9,161,867,701  6,059,992            0

km² above 0.2 mg/m³  SFC-FL200  FL200-FL350  FL350-FL550
T+06:00                 33,300       45,100       57,200
END
