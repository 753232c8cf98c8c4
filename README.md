# Drifting Ash by Altitude

`ash` carries an eruption's ash through up to sixteen layers of wind as it settles. It saves one SVG
picture, with the outlines of each band of flight levels at each chosen time and a map of fallen
ash, and prints where all the ash has got to. It's for training exercises, not for real advisories.

Build it with `stet release -o out/ash`, and then:

    out/ash examples/eyjafjallajokull.txt
    out/ash examples/eyjafjallajokull.txt --at 90m --at 4h --band 100-250 --above 2 --radius 400 --square 4 -o near.svg

The first saves ash.svg, which any browser shows. It outlines the ash above 0.2 mg/m³ in SFC-FL200,
FL200-FL350 and FL350-FL550 after 6, 12 and 18 hours. `--help` lists the options.

`--radius` only chooses what's shown. Ash is always followed to the far edge, which is that of a
3,000 km map, so it can leave a smaller map and blow back, and "Off the map" can go down. Whenever
that isn't 0, the time's map says "Ash off the map is left out". So does the map of fallen ash, by
the last time.

The usual bands stop at FL550. With no `--band`, a time has *high ash* if `--band 550-1450` would give
it an area above 0. Its map then says "Ash above FL550 is left out", and so does its part of any
advisory. A warning says to use `--band` if the column rises above FL550, or else if some ash drifts
up there and gives a time high ash. Any `--band` turns all of that off. Falling speeds are rough
above FL550.

## The advisory

With `--advisory`, a written advisory follows the tables. This one is from the first example, with
`--advisory --at 6h`, and with the line `start 2010-04-14 09:00 UTC` added to its scenario:

    VA ADVISORY
    STATUS: EXER
    PSN: N6338 W01937
    ERUPTION: 20100414/0900Z
    ASH ABOVE: 0.2 MG/M3
    SIDES: STRAIGHT ONLY ON AN AZIMUTHAL EQUIDISTANT CHART CENTERED ON PSN
    FCST VA CLD T+06:00 14/1500Z
    SFC/FL200 N6346 W02024 - N6345 W01747 - N6139 W01156 - N6030 W01213 - N6040 W01630 - N6117 W02039 - N6233 W02148
    FL200/350 N6355 W01956 - N6335 W01226 - N6249 W01043 - N6201 W01018 - N6045 W01040 - N6031 W01451 - N6314 W01955
    FL350/550 N6401 W01635 - N6343 W01203 - N6256 W01100 - N6159 W01116 - N6207 W01348 - N6321 W01955 - N6355 W01956

Each separate cloud gets a polygon of at most seven corners, which leaves at least 10 km around its
squares before the corners are rounded to minutes. A band with none says `NO VA EXP`, and a remark
says when ash off the map is left out. Without a start, there are no dates or UTC times. The picture
shows the polygons dashed, in their band's color.

**A polygon's sides are straight on this map, and not on other charts,** as the `SIDES` line says.
This map has true distances and bearings from the vent. On another, straight lines between the same
corners can leave ash out.

### Round figures

`--round MINUTES` gives the corners to the nearest 1, 5, 10, 15 or 30 minutes, to be read aloud and
plotted by hand. It needs `--advisory`. With `--round 15`, the first polygon above becomes:

    SFC/FL200 N6345 W02030 - N6345 W01745 - N6145 W01200 - N6030 W01215 - N6045 W01630 - N6115 W02045 - N6230 W02145

Nothing else changes. `PSN` stays to the nearest minute, and the picture's dashed polygons aren't
rounded.

**Where the nearest multiples would leave ash out, some corners go further out instead.** Rounding
can move a side in by more than its 10 km to spare, and even flatten a small cloud's polygon to a
line. So if a cell above the concentration wouldn't be wholly inside any of its band's polygons, the
one around it gets other multiples, which take it in. That's common with 30, and occasional with 15.
A rounded polygon may cross itself.

## Limits

- Wide squares thin the ash, and can make a band look clear.
- Areas and fallen ash can be rough with no warning about particles, above all early in a long
  eruption, so try more `--particles` to see whether they change.
- Winds keep their direction on the flat map, so far from the vent a west wind no longer follows a
  parallel.
- Ash at the far edge never blows back, whatever the winds below it.
- The tables are lost if both standard output and standard error go to the picture's file, as with
  `-o a.svg > a.svg 2>&1`.

## Speed

| On four cores with AVX-512 | Particles | Time | Memory |
|-|-|-|-|
| The first example above | 1 million | 0.04 s | 9 MB |
| examples/two-days.txt, on a 3,000 km map, every 3 h to 48 h | 20 million | 1.7 s | 23 MB |
| The same | 100 million | 8.5 s | 35 MB |

With AVX2 alone, a run takes nearly three times as long. Particles aren't usually kept in memory.
They are, at 21 bytes each, if there are more than 128 times, or so many that their bands could take
more room than the particles would. A small map can take as long as the widest. An ordinary
advisory adds a few milliseconds, and one with thousands of specks adds well under a second.

## A scenario

    vent 63.63 N 19.62 W   # optional: the middle of Iceland if it's left out
    start 2010-04-14 09:00 UTC   # optional: gives the advisory its dates and times
    height 9 km            # the top of the column, above sea level
    duration 6 h
    mass 500000 t          # optional: estimated from the height if it's left out

    grain 10 um 40 %       # diameters, and shares of the mass that add up to 100
    grain 100 um 60 %

    wind below 3 km from 340 at 20 kt   # from the lowest layer up
    wind below 9 km from 290 at 45 kt   # the last has to reach the column's top

A mass such as `500.000` could be 500 or half a million, so it's refused, and the message shows how to
write each. That's any mass that, after any `+`, is just one to three digits that don't start with 0,
a point and three digits. In `0.125`, `1.25`, `1.2500`, `1234.567` and other lines' numbers, the point
is a decimal point.

Lines end with LF or CR LF, and are numbered by their LFs. A comment that holds any other line break is
a mistake: a lone CR, a vertical tab, a form feed, U+0085, U+2028 or U+2029.

The exit code is 1 for a mistake in the scenario, 2 for a wrong option or a file that can't be read,
and 3 if the output can't be written.

## How sure it is

A cell is one of the map's squares, 5,000 ft deep. Ash that's off the map, or in none of the chosen
bands, is in the totals but gets no outline or polygon.

**Proved**, for every run that finishes:
- **No ash appears or vanishes.** At each chosen time, the totals for airborne, fallen and off the
  map are the masses of the particles in each place, and add up to exactly what has been released.
  Once the eruption is over, that's its whole mass. There's one result for each time, in order.
- **Every cell above the concentration lies wholly inside an outline of its band,** and no outline
  touches it. A square's center is inside only if that square, or one next to it, has such a cell.
  A cell's mass is that of the airborne particles in it, and is compared with no rounding.
- **With `--advisory`, each of those cells is inside every side of one polygon** for its time and
  band, with 10 km to spare. That's proved of the exact sides, and not of the printed corners.
- **The usual bands hide no ash.** When high ash is looked for, every cell of the map that's above the
  concentration is inside an outline of its band, or else its time is found to have high ash. That's
  found just when such a cell is above FL550, and never when it isn't looked for.
- **A polygon has at most seven corners, and as many after rounding.** Each rounded corner's latitude
  and longitude are multiples of `--round`.
- **Fallen ash is in the right contours.** A square's center is inside the contour for 1 g/m², or any
  other in the legend, just when at least that much has fallen on the square by the last time.
- **The SIMD shortcuts change nothing.** Each particle ends exactly where the program's own single
  steps would take it, one a minute from its release. Stopping on the way makes no difference, and a
  particle that has landed or reached the far edge never moves again.
- **The far edge doesn't depend on the radius.** A particle is counted as on the map just when it's
  within the map's edges, or on the western or northern one, and is short of the far edge.

The proofs stop at these places, which are only tested:
- Reading the scenario and the options, looking for high ash just when there's no `--band`, and how
  the mass is split among the grain sizes.
- Where particles start, and whether a single step is right. That takes in its wind, its grain's
  falling speed, its nudge, and telling when a particle has landed or reached the far edge.
- How far out the map's edges and the far edge are, and which cell holds a position.
- That a polygon's sides join up into the shape that NOTES.md describes, and no larger one.
- Where its corners are: finding them from the sides, giving them a latitude and longitude, and
  choosing the right multiples. So it isn't proved that the printed corners take in the ash.
- Working out the areas, and all that's printed or drawn: the tables, the advisory and its remarks,
  the warnings, and the picture and its notes.

They also take it on trust from Stet's library that work on several cores has a plain loop's result.

**Checked on every run.** If one of these failed, the program would stop with no picture.
- The winds and falling speeds are within the bounds that the proof of the SIMD shortcuts needs. That
  every allowed scenario passes is only tested.
- A particle's clock never goes back, it's counted at the right time and on the right map, and the
  cells are counted high enough and far enough for the bands, the concentration and the contours.
  High ash is only looked for with the usual bands.
- A polygon has three corners or more, and one with too many has a side that can be dropped.
- Only with `--round` above 1, the rounded corners are plotted back on the map, and each cell above
  the concentration is wholly inside one polygon. That this check is right, and that such corners are
  always found, is only tested.
- The range of every number that's entered, and any index or sum that the compiler couldn't prove
  safe. The totals are also checked to balance, though the proof of the counting doesn't need that.

**Tested**
- One SIMD step agrees with the plain 64-bit step in src/plain.tests, within the tolerance in
  NOTES.md. The plain step has its own atmosphere, and finds the falling speed in another way.
- A whole run's totals, areas and outlines are exactly those of the slow model in src/model.tests,
  which moves one particle at a time, on maps up to the widest. So is every cell after a full batch
  has glided for eight hours. The model takes its falling speed from the plain step.
- Every cell of a small map holds just the ash that it does on a wider one, in the air and on the
  ground. That's tried with opposed winds, and with ash exactly on each edge.
- The outlines and the shading of fallen ash are read back from the picture, by its titles and its
  legend, and compared with the model's cells. The land is drawn to the same scale as the ash.
- With no `--band`, a time's map and its part of the advisory mention high ash just when one of the
  model's cells above the concentration is in none of the picture's outlines for its height.
- A map says that ash is off it just when the model has some there. No note covers a map or other
  lettering.
- The advisory's clouds and polygons are those of the slow model in src/drafting.tests, ties included.
  Its printed corners are plotted back on the map, and wholly take in each of the model's cells above
  the concentration. That's tried with each `--round`, over the pole, and in the widest maps' corners.
  On the chart that the advisory names, around `PSN` as it's printed, they take in each cell's center.
- A polygon's corners are the nearest multiples, unless some of its ash would then be in no polygon.
  `--round` changes nothing else in the report, and nothing in the picture.
- A start changes nothing but the advisory, and `--advisory` only adds that and its dashed polygons,
  which are read back from the picture.
- A seed gives the same result whichever other times are asked for. It gives the same report and
  picture on one core or several, and with no vectors, AVX2 or the widest that the machine has.
- Mistakes in a scenario or an option are refused with the reason. Those include a mass with two
  meanings, and a comment with a line break.
- The picture and the report both arrive whole, even if the picture is sent to standard output. A
  kill, a power cut or a failing disk leaves the old picture or the whole new one.
