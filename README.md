# Drifting Ash by Altitude

`ash` gives Iceland's ash advisers a quick picture of where a volcanic plume might go. You describe
an eruption and up to sixteen layers of wind, and it follows the ash as it drifts and settles. It
draws the areas affected in each band of flight levels, maps the fallen ash, and can write an
advisory. It's for training exercises, not for real advisories.

## A first run

Build the program with `stet release -o out/ash`, and then run it on the first example:

    $ out/ash examples/eyjafjallajokull.txt
    Ash in kg       Released       Airborne         Fallen  Off the map
    T+06:00    4,577,502,406  4,215,330,423    362,171,983            0
    T+12:00    9,155,004,816  7,970,411,274  1,184,593,542            0
    T+18:00    9,155,004,816  7,260,962,505  1,894,042,311            0

    km² above 0.2 mg/m³  SFC-FL200  FL200-FL350  FL350-FL550
    T+06:00                 89,400       95,900       43,600
    T+12:00                318,500      317,100      119,100
    T+18:00                580,800      569,800      187,800

The first table says where all the ash is 6, 12 and 18 hours after the eruption starts. The second
gives the area in each band that has more than 0.2 mg/m³ of ash. The run also saves ash.svg, which
any browser shows. It has a map with the bands' outlines for each time, and a map of fallen ash.

## Writing a scenario

A scenario is a text file that describes the eruption and the winds:

    vent 63.63 N 19.62 W         # optional: the middle of Iceland if it's left out
    start 2010-04-14 09:00 UTC   # optional: gives the advisory its dates and times
    height 9 km                  # the top of the column, above sea level
    duration 6 h
    mass 500000 t                # optional: estimated from the height if it's left out

    grain 10 um 40 %             # diameters, and shares of the mass that add up to 100
    grain 100 um 60 %

    wind below 3 km from 340 at 20 kt   # from the lowest layer up
    wind below 9 km from 290 at 45 kt   # the last has to reach the column's top

A mistake is refused with the reason. So is a mass such as `500.000`, which could be 500 or half a
million, and the message shows how to write each.

## Choosing what to see

Options choose the times, the bands, the concentration and the map, and `--help` lists them all.
This run looks at one band, on a map that reaches 400 km from the vent in squares of 4 km:

    $ out/ash examples/eyjafjallajokull.txt --at 90m --at 4h --band 100-250 --above 2 --radius 400 --square 4 -o near.svg
    Ash in kg       Released       Airborne       Fallen  Off the map
    T+01:30    1,144,375,600  1,138,717,807    5,657,793            0
    T+04:00    3,051,683,530  2,928,411,399  123,272,131            0

    km² above 2 mg/m³  FL100-FL250
    T+01:30                  7,312
    T+04:00                 32,896

The air over each square is cut into *cells* that are 5,000 ft deep. A square is in a band's area if
any of its cells in that band is above the concentration. Ash that's off the map, or in none of the
bands, is in the totals but gets no outline.

`--radius` only chooses what's shown. Ash is always followed to the *far edge*, which is that of a
3,000 km map, so it can leave a smaller map and blow back, and "Off the map" can go down. Whenever
that isn't 0, the time's map says "Ash off the map is left out". So does the map of fallen ash, by
the last time.

The usual bands stop at FL550. If a cell above that is over the concentration, that time's map says
"Ash above FL550 is left out". A warning says to use `--band` if the column rises above FL550, or
else if that much ash drifts up there. Any `--band` turns off both the note and the warning.

The exit code is 1 for a mistake in the scenario, 2 for a wrong option or a file that can't be read,
and 3 if the output can't be written.

## The advisory

With `--advisory`, a written advisory follows the tables:

    $ out/ash examples/eyjafjallajokull.txt --advisory --at 6h
    Ash in kg       Released       Airborne       Fallen  Off the map
    T+06:00    4,577,502,406  4,215,330,423  362,171,983            0

    km² above 0.2 mg/m³  SFC-FL200  FL200-FL350  FL350-FL550
    T+06:00                 89,400       95,900       43,600

    VA ADVISORY
    STATUS: EXER
    PSN: N6338 W01937
    ERUPTION: 20100414/0900Z
    ASH ABOVE: 0.2 MG/M3
    SIDES: STRAIGHT ONLY ON AN AZIMUTHAL EQUIDISTANT CHART CENTERED ON PSN
    FCST VA CLD T+06:00 14/1500Z
    SFC/FL200 N6346 W02024 - N6345 W01747 - N6139 W01156 - N6030 W01213 - N6040 W01630 - N6117 W02039 - N6233 W02148
    FL200/350 N6355 W01956 - N6335 W01226 - N6249 W01043 - N6201 W01018 - N6045 W01040 - N6031 W01451 - N6314 W01955
    FL350/550 N6401 W01635 - N6343 W01203 - N6256 W01100 - N6159 W01116 - N6207 W01348 - N6321 W01955 - N6355 W01956

Each separate cloud gets a polygon of at most seven corners, which leaves at least 10 km around its
squares before the corners are rounded to minutes. A band with none says `NO VA EXP`. The notes on
a time's map about ash that's left out are repeated as remarks. Without a start, there are no dates
or UTC times. The picture shows the polygons dashed, in their band's color, and never rounds them.

**A polygon's sides are straight on this map, and not on other charts,** as the `SIDES` line says.
This map has true distances and bearings from the vent. On another, straight lines between the same
corners can leave ash out.

`--round MINUTES` gives the corners to the nearest 1, 5, 10, 15 or 30 minutes, to be read aloud and
plotted by hand. It needs `--advisory`, and `PSN` stays to the nearest minute. With `--round 15`, the
first polygon above becomes:

    SFC/FL200 N6345 W02030 - N6345 W01745 - N6145 W01200 - N6030 W01215 - N6045 W01630 - N6115 W02045 - N6230 W02145

Where the nearest multiples would leave ash out, some corners go further out instead. That's common
with 30, and occasional with 15. A rounded polygon may cross itself.

## Limits

- Wide squares thin the ash, and can make a band look clear.
- Areas and fallen ash can be rough with no warning about particles, above all early in a long
  eruption, so try more `--particles` to see whether they change.
- Falling speeds are rough above FL550.
- Winds keep their direction on the flat map, so far from the vent a west wind no longer follows a
  parallel.
- Ash at the far edge never blows back, whatever the winds below it.
- The tables are lost if both standard output and standard error go to the picture's file, as with
  `-o a.svg > a.svg 2>&1`.

## Speed

| On four cores with AVX-512 | Particles | Time | Memory |
|-|-|-|-|
| The first run above | 1 million | 0.04 s | 9 MB |
| examples/two-days.txt, on a 3,000 km map, every 3 h to 48 h | 20 million | 1.7 s | 23 MB |
| The same | 100 million | 8.5 s | 35 MB |

With AVX2 alone, a run takes nearly three times as long. Particles aren't usually kept in memory.
They are, at 21 bytes each, if there are more than 128 times, or so many that their bands could take
more room than the particles would. A small map can take as long as the widest. An ordinary
advisory adds a few milliseconds, and one with thousands of specks adds well under a second.

## What's proved, and what's only tested

The program divides the ash among particles, and moves each in steps of a minute. It uses SIMD
instructions to move many at once.

**These are proved** for every run that finishes:
- No ash appears or vanishes. At each chosen time, the totals for airborne, fallen and off the map
  are the masses of the particles in each place, and add up to exactly what has been released. Once
  the eruption is over, that's its whole mass.
- Every cell of a band that's above the concentration lies wholly inside the band's outlines. Those
  surround only such squares and the ones next to them, going by each square's center.
- The search for ash above FL550 finds some just when a cell up there is above the concentration. So
  between them, it and the usual bands miss no such cell of the map.
- With `--advisory`, each square of a band's area is inside every side of one polygon, with 10 km to
  spare before rounding. A polygon has at most seven corners, which round to multiples of `--round`.
- A square's center is inside a contour of fallen ash just when at least that much has fallen there.
- Moving many particles at once leaves each exactly where the program's own single steps would.
  Stopping on the way makes no difference, and ash that has landed or is at the far edge stays put.
- The far edge doesn't depend on `--radius`. A particle counts as on the map just when it's within
  the map's edges, or on the western or northern one, and is short of the far edge.

The proofs trust Stet's library to give the same result on several cores as on one. They also lean
on checks that are made during each run, and that would stop it with no picture. For example, the
winds and falling speeds have to be within the proofs' bounds. That a valid run passes those checks
is only tested.

**These are only tested,** mostly by comparing the program with slow, separate models:
- The scenario and the options are read rightly, and mistakes are refused. That includes searching
  above FL550 just when there's no `--band`.
- The mass is split rightly among the grain sizes, and particles start in the right places.
- A single step is right, with its wind, fall and random nudge, and its stop at the ground or the far
  edge. One SIMD step agrees with a plain step, within the tolerance in NOTES.md.
- The edges are at the right distances, each particle is put in the right cell, and a small map's
  cells hold the same ash as a wider one's.
- The polygons have the shapes that NOTES.md describes, and their printed corners take in the ash.
  With `--round` above 1, the program also checks those corners on every run.
- The areas are right, and so is all that's printed or drawn: the tables, the advisory, the warnings,
  and the picture with its notes.
- A seed gives the same result on any number of cores, with or without SIMD, and whichever other
  times are asked for.
- A kill, a power cut or a failing disk leaves the old picture or the whole new one.
