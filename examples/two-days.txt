# A two-day exercise, which is the load that the program is timed on. The figures are made up.
height 16 km
duration 24 h

grain 2 um 3 %
grain 4 um 7 %
grain 8 um 15 %
grain 16 um 22 %
grain 32 um 24 %
grain 63 um 17 %
grain 125 um 8 %
grain 500 um 4 %

wind below 1 km from 360 at 12 kt
wind below 2 km from 354 at 15 kt
wind below 3 km from 348 at 18 kt
wind below 4 km from 342 at 22 kt
wind below 5 km from 336 at 25 kt
wind below 6 km from 330 at 28 kt
wind below 7 km from 324 at 31 kt
wind below 8 km from 318 at 34 kt
wind below 9 km from 312 at 38 kt
wind below 10 km from 306 at 41 kt
wind below 11 km from 300 at 44 kt
wind below 12 km from 294 at 47 kt
wind below 13 km from 288 at 50 kt
wind below 14 km from 282 at 54 kt
wind below 15 km from 276 at 57 kt
wind below 16 km from 270 at 60 kt
