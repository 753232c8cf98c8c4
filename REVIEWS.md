# Reviews

## 2027-01-08, at b16f2ab (after `--round`)

**No bug found.**

### What was tried
- 66,000 random runs with `--advisory` and each `--round`, with scenarios and maps at their limits,
  and three in ten blown over the pole. None failed. A separate script checked their totals, their
  dates, and the form of 337,000 polygons. For the 70,000 bands whose squares it could recover
  exactly from the picture, it plotted the printed corners, and no square was left out.
- `--round` changed nothing but the first example's corners. Its T+18:00 was the same alone and among
  270 times. Its output was the same on one core and four, and five small maps shaded the ground as
  the widest did. A separate simulation has 20.7% of its ash fallen by then, as the program does.
- Odd options, numbers, dates, line ends and encodings. A scenario that's cut short, doubled, or the
  program's own output. A picture sent through links, onto the scenario, and to a full device.
- The largest loads: 100,000 grain sizes (1 s), all 435 bands (2 s), 2,880 times (8 s), 100 million
  particles on the widest map (15 s), and a year of calm (42 s). None took over 175 MB.

### For the owner to decide
README.md or NOTES.md allows each of these, but each could hurt a user. `small.txt` is:

    height 9 km
    duration 6 h
    grain 10 um 100 %
    wind below 9 km from 270 at 40 kt

1. **Should a polygon hold its ash on an ordinary chart?** The corners are for plotting by hand, but
   only README.md says that the sides are straight on this map alone. Take `examples/two-days.txt
   --advisory --at 24h --radius 3000 --particles 20000000`, and join the FL350/550 corners with
   straight lines on a Mercator chart. About 500,000 of its 1,779,600 km² of ash are outside. In the
   first example at T+18:00, it's at most 1,500 km² in a band.
2. **May a corner be other than the nearest multiple?** The ticket asks for the nearest, and this is
   NOTES.md's open question. It happens in the first example: with `--advisory --at 6h --round 30`,
   FL350/550's `N6343 W01203` becomes `N6400 W01200`, and not `N6330 W01200`. That keeps the ash
   inside, but nothing in the output says so. In the random runs, a corner was up to 69 km from its
   exact place, and 70 of the printed polygons crossed themselves.
3. **Should the warning about FL550 go by the ash, and not the column?** Change both `9 km` to
   `16.76 km` and the grain to `1 um`. There's no warning, since that's just under FL550, but nudges
   lift the ash, and `--at 18h --band 550-600` finds 86,400 km² above the concentration. When there
   is a warning, neither the advisory nor the picture has it.
4. **Should the picture say when ash is off the map?** `small.txt --at 18h --radius 500` draws clear
   air, with 99.9% of the ash off the map. The usual map has 86,700 km² in SFC-FL200. The tables and
   the advisory's remark show that ash has left, but someone who's handed the picture can't tell.
5. **Should wide squares get a warning?** They thin the ash out. With `mass 50000 t` added,
   `small.txt --at 6h` has 12,500 km² in SFC-FL200. With `--square 100` that band is clear, and with
   `--square 200` they all are.
6. **Should a lone CR in a comment be refused?** With `# c`, a CR, and `mass 5 t` as a first line of
   `small.txt`, the mass is taken as part of the comment, and 1,387,180 t are released.
7. **Should it be an error when the tables have nowhere to go?** With `-o a.svg > a.svg 2>&1`, the
   picture is saved, the tables are lost, and the exit code is 0.

## 2027-01-08, at f4bc903 (a second look, where the first didn't)

**No bug found.**

### What was tried
- Four pictures, rendered and looked at: both of README.md's, the widest map, and a 4 km map with ten
  bands. The coasts, outlines, dashed polygons, shading and legends are all in place.
- 16,000 random runs, compared exactly with a separate program that takes the same single steps, and
  draws polygons by the tickets' words in exact fractions. Every total and area agreed. So did 226,000
  polygons, but for an exact half, which may go either way. The 38,000 that `--round` moved outward
  were just those that NOTES.md says, and held their ash. Polygons weren't compared in the 676 bands
  with over 700 squares.
- The fall's tolerance, by the program's formula, swept over the grain sizes and altitudes. The worst
  case uses 59% of it.
- Four runs saving one picture while it's read, 300 runs sent a signal near their end, a limit on
  file size, and closed, piped and appended streams. No picture was spoiled, and no stray file left.
  Also a hard link to the scenario, names that are long or aren't UTF-8, and options given twice.
- Large loads that meet, with 100 million particles: a 39-day eruption at 156 times (55 s, 2.3 GB),
  and two days at 192 times on 6 km squares (105 s, 2.2 GB). `--round` added 0.1 s to 2,500 specks.
- README.md's 1.7 s load took 6 s here, on four cores with AVX-512. So did a build of 8fa68db, which
  gave that figure, so no later change slowed it.

### For the owner to decide
These go on from the seven above, and use the same `small.txt`.

8. **Should the warning about particles come sooner?** Just short of it, the areas are well off. Give
   the first example `duration 936 h`, and use `--at 18h --above 5`. SFC-FL200 has 104,400 km² and no
   warning, and two other seeds agree, so it looks settled. With 100 million particles it has 69,400.
9. **Should that warning cover fallen ash too?** It only looks at the air. Give `small.txt`
   `duration 936 h`, and use `--at 18h --above 2`. With no warning, 1,600 km² of specks are shaded, all
   as 1 g/m². With 100 million particles, about 13,000 km² are shaded, and none of it reaches 1 g/m².
10. **Should a west wind follow a parallel?** Only NOTES.md says that it doesn't. `small.txt --at 36h
    --radius 3000 --advisory` has a wind from 270 at 64°54′ N, and puts the cloud between 54°46′ and
    59°30′ N. An adviser who enters true directions would look for it 600 km or more further north.
11. **Should the output say when ash has stuck at the far edge?** A ticket asked for that edge, but a
    strong jet reaches it in 11 hours, and then ash that would blow back is missing from the map.
    With the scenario below, `--at 42h` has 100 km² in SFC-FL200. The separate program has 29,300
    with no far edge. The remark is the same as for ash that's only out of view.

        height 12 km
        duration 1 h
        grain 30 um 100 %
        wind below 9 km from 90 at 60 kt
        wind below 12 km from 270 at 150 kt

12. **Should `mass 500.000 t` be queried?** That's how half a million is written in Iceland. Added to
    `small.txt`, it's read as 500 t, and `--at 6h --advisory` says `NO VA EXP` in every band.
    `500000` gives 32,600 km² in SFC-FL200, and `500,000` is refused.
