#!/bin/sh
# Runs the built program, $PROGRAM, on the owner's examples of ash that blows back and of columns
# above FL550. They have a million particles each, which is too many for the tests in src/.
. "$(dirname "$0")/helpers.sh"

# High winds carry the ash north, and low ones bring it back as it sinks.
cat > scenario <<END
height 12 km
duration 3 h
grain 30 um 40 %
grain 60 um 35 %
grain 100 um 25 %
wind below 5 km from 360 at 25 kt
wind below 12 km from 180 at 30 kt
END
check scenario --radius 200 <<END
Ash in kg       Released     Airborne       Fallen    Off the map
T+06:00    2,288,751,204  959,572,564  156,669,582  1,172,509,058
T+12:00    2,288,751,204  213,524,475  595,734,450  1,479,492,279
T+18:00    2,288,751,204  226,268,217  650,028,141  1,412,454,846

km² above 0.2 mg/m³  SFC-FL200  FL200-FL350  FL350-FL550
T+06:00                 42,700        7,000        5,300
T+12:00                 53,300            0            0
T+18:00                 64,800            0            0
END

cat > scenario <<END
height 10 km
duration 1 h
mass 500000 t
grain 100 um 100 %
wind below 5 km from 90 at 20 kt
wind below 10 km from 270 at 45 kt
END
check scenario --radius 200 --at 2h --at 4h --at 6h --at 12h <<END
Ash in kg     Released     Airborne       Fallen  Off the map
T+02:00    500,000,000  482,539,500   17,457,500        3,000
T+04:00    500,000,000  297,315,500   96,809,500  105,875,000
T+06:00    500,000,000  221,631,000  252,352,000   26,017,000
T+12:00    500,000,000            0  499,811,500      188,500

km² above 0.2 mg/m³  SFC-FL200  FL200-FL350  FL350-FL550
T+02:00                 20,100        8,400            0
T+04:00                 33,600            0            0
T+06:00                 30,100            0            0
T+12:00                      0            0            0
END

# Ash is followed to the far edge even with squares that are too small to draw so wide a map.
check scenario --radius 100 --square 1 --at 4h --at 7h --above 2 <<END
Ash in kg     Released     Airborne       Fallen  Off the map
T+04:00    500,000,000  151,342,500   57,553,500  291,104,000
T+07:00    500,000,000   40,989,500  251,195,000  207,815,500

km² above 2 mg/m³  SFC-FL200  FL200-FL350  FL350-FL550
T+04:00               11,197            0            0
T+07:00                4,165            0            0
END

# Some of this ash reaches the far edge, and stays there.
cat > scenario <<END
height 12 km
duration 1 h
mass 500000 t
grain 60 um 100 %
wind below 5 km from 90 at 150 kt
wind below 12 km from 270 at 200 kt
END
check scenario --at 10h --at 18h --at 36h <<END
Ash in kg     Released     Airborne       Fallen  Off the map
T+10:00    500,000,000  119,574,500   22,036,000  358,389,500
T+18:00    500,000,000   38,009,000  112,851,500  349,139,500
T+36:00    500,000,000            0  150,851,500  349,148,500

km² above 0.2 mg/m³  SFC-FL200  FL200-FL350  FL350-FL550
T+10:00                150,700            0            0
T+18:00                 39,600            0            0
T+36:00                      0            0            0
END

check scenario --radius 3000 --at 10h --at 18h --at 36h <<END
Ash in kg     Released     Airborne       Fallen  Off the map
T+10:00    500,000,000  226,423,000   70,655,500  202,921,500
T+18:00    500,000,000   38,017,500  255,462,000  206,520,500
T+36:00    500,000,000            0  293,479,500  206,520,500

km² above 0.2 mg/m³  SFC-FL200  FL200-FL350  FL350-FL550
T+10:00                297,800            0            0
T+18:00                 39,600            0            0
T+36:00                      0            0            0
END

cat > scenario <<END
height 20 km
duration 3 h
grain 10 um 50 %
grain 30 um 50 %
wind below 11 km from 270 at 40 kt
wind below 17 km from 250 at 30 kt
wind below 20 km from 90 at 25 kt
END
check_warned "$high_column" scenario <<END
Ash in kg        Released        Airborne       Fallen  Off the map
T+06:00    19,066,496,438  19,057,325,462    9,170,976            0
T+12:00    19,066,496,438  19,024,740,838   41,755,600            0
T+18:00    19,066,496,438  18,965,844,423  100,652,015            0

km² above 0.2 mg/m³  SFC-FL200  FL200-FL350  FL350-FL550
T+06:00                 36,400       48,900       92,900
T+12:00                 59,300      114,600      260,400
T+18:00                 81,100      190,200      455,600
END

cat > scenario <<END
height 16.765 km
duration 3 h
grain 10 um 50 %
grain 30 um 50 %
wind below 11 km from 270 at 40 kt
wind below 17 km from 250 at 30 kt
wind below 20 km from 90 at 25 kt
END
check_warned "$high_column" scenario --at 6h <<END
Ash in kg       Released       Airborne     Fallen  Off the map
T+06:00    9,167,927,693  9,161,867,701  6,059,992            0

km² above 0.2 mg/m³  SFC-FL200  FL200-FL350  FL350-FL550
T+06:00                 33,300       45,100       57,200
END
