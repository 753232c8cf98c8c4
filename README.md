# Drifting Ash by Altitude

`ash` carries an eruption's ash through up to sixteen layers of wind as it settles. It saves one SVG
picture, with the outlines of each band of flight levels at each chosen time and a map of fallen
ash, and prints where all the ash has got to. It's for training exercises, not for real advisories.

Build it with `stet release -o out/ash`, and then:

    out/ash examples/eyjafjallajokull.txt
    out/ash examples/eyjafjallajokull.txt --at 90m --at 4h --band 100-250 --above 2 --radius 400 --square 4 -o near.svg

The first saves ash.svg, which any browser shows. It outlines the ash above 0.2 mg/m³ in SFC-FL200,
FL200-FL350 and FL350-FL550 after 6, 12 and 18 hours. `--help` lists the options.

## Speed

| On four cores with AVX-512 | Particles | Time | Memory |
|-|-|-|-|
| The first example above | 1 million | 0.04 s | 4 MB |
| examples/two-days.txt, on a 3,000 km map, every 3 h to 48 h | 20 million | 1.7 s | 13 MB |
| The same | 100 million | 8.5 s | 15 MB |

With AVX2 alone, a run takes nearly three times as long. Particles aren't usually kept in memory.
They are, at 21 bytes each, if there are more than 128 times, or so many that their maps could take
more room than the particles would.

## A scenario

    vent 63.63 N 19.62 W   # optional: the middle of Iceland if it's left out
    height 9 km            # the top of the column, above sea level
    duration 6 h
    mass 500000 t          # optional: estimated from the height if it's left out

    grain 10 um 40 %       # diameters, and shares of the mass that add up to 100
    grain 100 um 60 %

    wind below 3 km from 340 at 20 kt   # from the lowest layer up
    wind below 9 km from 290 at 45 kt   # the last has to reach the column's top

The exit code is 1 for a mistake in the scenario, 2 for a wrong option or a file that can't be read,
and 3 if the output can't be written.

## How sure it is

**Proved**, for every run that finishes:
- Once the eruption is over, the kilograms released are its whole mass.
- The concentration is turned into kilograms per cell exactly: a cell is above one just when it's
  above the other. Adding up the cells and marking their squares are only tested.

**Checked on every run:** at each chosen time, the kilograms released equal those airborne, fallen
and carried off the map. If they didn't, the program would stop with no picture. That the counting
always passes this check, and printing the totals, are only tested.

**Tested**
- A whole run's ledgers and marked squares are exactly those of the slow model in src/model.tests,
  which moves one particle at a time. A packet's positions match the model's to the bit, even if
  every nudge is the largest there is. The two share the formula for falling speed, and the plan of
  how mass and births are shared out.
- Every cell above the concentration lies wholly inside an outline. This is tried on all regions of
  a 3 by 3 map, on random larger ones, and on outlines that are read back from the picture.
- One SIMD step agrees with the plain step in src/plain.tests, within the tolerance in NOTES.md.
  The two share the formula for falling speed, which has its own tests.
- A seed gives the same result again, whichever other times are asked for.
- Ash that has fallen or left the map stays there.
- Mistakes in a scenario or an option are refused with the reason.

**Also checked at run time:** the range of every number that's entered, and any index or sum that
the compiler couldn't prove safe.
