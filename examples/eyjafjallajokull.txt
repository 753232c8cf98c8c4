# An exercise in the manner of April 2010. The figures are made up.
vent 63.63 N 19.62 W
start 2010-04-14 09:00 UTC
height 12 km
duration 12 h

grain 3 um 10 %
grain 10 um 20 %
grain 30 um 35 %
grain 60 um 20 %
grain 150 um 15 %

wind below 1 km from 20 at 14 kt
wind below 2 km from 5 at 17 kt
wind below 3 km from 350 at 20 kt
wind below 4 km from 338 at 24 kt
wind below 5 km from 328 at 28 kt
wind below 6 km from 319 at 33 kt
wind below 7 km from 311 at 37 kt
wind below 8 km from 304 at 41 kt
wind below 9 km from 298 at 44 kt
wind below 10 km from 292 at 42 kt
wind below 11 km from 285 at 37 kt
wind below 12 km from 276 at 31 kt
