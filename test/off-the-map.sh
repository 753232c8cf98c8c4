#!/bin/sh
# Ash that leaves the map, blows back onto it, or stops at the far edge.
. "$(dirname "$0")/helpers.sh"

# High winds carry the ash north, and low ones bring it back as it sinks.
cat > scenario <<END
height 12 km
duration 3 h
grain 30 um 40 %
grain 60 um 35 %
grain 100 um 25 %
wind below 5 km from 360 at 25 kt
wind below 12 km from 180 at 30 kt
END
check scenario --radius 200 <<END
Ash in kg       Released     Airborne       Fallen    Off the map
T+06:00    2,288,751,204  959,572,564  156,669,582  1,172,509,058
T+12:00    2,288,751,204  213,524,475  595,734,450  1,479,492,279
T+18:00    2,288,751,204  226,268,217  650,028,141  1,412,454,846

km² above 0.2 mg/m³  SFC-FL200  FL200-FL350  FL350-FL550
T+06:00                 42,700        7,000        5,300
T+12:00                 53,300            0            0
T+18:00                 64,800            0            0
END

cat > scenario <<END
height 10 km
duration 1 h
mass 500000 t
grain 100 um 100 %
wind below 5 km from 90 at 20 kt
wind below 10 km from 270 at 45 kt
END
check scenario --radius 200 --at 2h --at 4h --at 6h --at 12h <<END
Ash in kg     Released     Airborne       Fallen  Off the map
T+02:00    500,000,000  482,539,500   17,457,500        3,000
T+04:00    500,000,000  297,315,500   96,809,500  105,875,000
T+06:00    500,000,000  221,631,000  252,352,000   26,017,000
T+12:00    500,000,000            0  499,811,500      188,500

km² above 0.2 mg/m³  SFC-FL200  FL200-FL350  FL350-FL550
T+02:00                 20,100        8,400            0
T+04:00                 33,600            0            0
T+06:00                 30,100            0            0
T+12:00                      0            0            0
END

# Ash is followed to the far edge even with squares that are too small to draw so wide a map.
check scenario --radius 100 --square 1 --at 4h --at 7h --above 2 <<END
Ash in kg     Released     Airborne       Fallen  Off the map
T+04:00    500,000,000  151,342,500   57,553,500  291,104,000
T+07:00    500,000,000   40,989,500  251,195,000  207,815,500

km² above 2 mg/m³  SFC-FL200  FL200-FL350  FL350-FL550
T+04:00               11,197            0            0
T+07:00                4,165            0            0
END

# Some of this ash reaches the far edge, and stays there.
cat > scenario <<END
height 12 km
duration 1 h
mass 500000 t
grain 60 um 100 %
wind below 5 km from 90 at 150 kt
wind below 12 km from 270 at 200 kt
END
check scenario --at 10h --at 18h --at 36h <<END
Ash in kg     Released     Airborne       Fallen  Off the map
T+10:00    500,000,000  119,574,500   22,036,000  358,389,500
T+18:00    500,000,000   38,009,000  112,851,500  349,139,500
T+36:00    500,000,000            0  150,851,500  349,148,500

km² above 0.2 mg/m³  SFC-FL200  FL200-FL350  FL350-FL550
T+10:00                150,700            0            0
T+18:00                 39,600            0            0
T+36:00                      0            0            0
END

check scenario --radius 3000 --at 10h --at 18h --at 36h <<END
Ash in kg     Released     Airborne       Fallen  Off the map
T+10:00    500,000,000  226,423,000   70,655,500  202,921,500
T+18:00    500,000,000   38,017,500  255,462,000  206,520,500
T+36:00    500,000,000            0  293,479,500  206,520,500

km² above 0.2 mg/m³  SFC-FL200  FL200-FL350  FL350-FL550
T+10:00                297,800            0            0
T+18:00                 39,600            0            0
T+36:00                      0            0            0
END

# Nearly all the ash leaves the map.
cat > scenario <<END
height 9 km
duration 6 h
grain 10 um 100 %
wind below 9 km from 270 at 40 kt
END
check scenario --advisory --at 3h --at 18h --radius 500 <<END
Ash in kg       Released     Airborne     Fallen    Off the map
T+03:00      693,590,009  693,472,101    117,908              0
T+18:00    1,387,180,019            0  1,230,430  1,385,949,589

km² above 0.2 mg/m³  SFC-FL200  FL200-FL350  FL350-FL550
T+03:00                 15,000       16,600            0
T+18:00                      0            0            0

VA ADVISORY
STATUS: EXER
PSN: N6454 W01836
ASH ABOVE: 0.2 MG/M3
SIDES: STRAIGHT ONLY ON AN AZIMUTHAL EQUIDISTANT CHART CENTERED ON PSN
FCST VA CLD T+03:00
SFC/FL200 N6522 W01410 - N6508 W01255 - N6426 W01304 - N6419 W01437 - N6436 W01855 - N6506 W01855 - N6515 W01744
FL200/350 N6521 W01515 - N6517 W01254 - N6426 W01304 - N6417 W01359 - N6435 W01855 - N6505 W01855 - N6515 W01808
FL350/550 NO VA EXP
FCST VA CLD T+18:00
SFC/FL200 NO VA EXP
FL200/350 NO VA EXP
FL350/550 NO VA EXP
RMK: ASH OFF THE MAP IS LEFT OUT
END
check_notes 0 2
