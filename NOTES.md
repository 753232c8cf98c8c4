# Notes

## Rules that must always hold
1. No ash appears or vanishes. What's been released equals what's airborne, fallen and off the map,
   to the kilogram, and when the eruption is over all of it has been released.
2. Every cell above the chosen concentration lies wholly inside an outline of its band. With no
   `--band`, if such a cell of the map is in no band, its time's map and any advisory say that ash
   above FL550 is left out.
3. One minute's SIMD step ends within 1 m of the plain step's on each level axis. In height it's
   within 1% of the distance fallen, plus 1 cm.
4. The same scenario and seed give the same picture, whichever other times are asked for, on any
   number of cores and with any width of vector.
5. Ash that has landed, or has reached the far edge, never moves again.
6. A scenario with a mistake in it is refused with the reason, and is never guessed at.
7. Every cell of a small map holds just the ash that it holds on any wider map with the same
   squares, in the air and on the ground. `--radius` chooses what's shown, and never where ash goes.
8. Every cell of the map that's above the concentration lies wholly inside one of the advisory's
   polygons for its time and band, when the corners are plotted on the map just as they're printed.
   With `--round`, this outranks giving the nearest multiple.
9. No polygon has more than seven corners, and every printed corner's latitude and longitude are
   multiples of `--round` minutes.
10. The advisory never changes the tables or the outlines. `--advisory` only adds its text and its
    dashed polygons, and without it no polygon is worked out. A start changes only that text's dates
    and times, and `--round` only its corners.

## Other rules that a user would notice
### The scenario
- It's UTF-8. Lines end with LF or CR LF, and are numbered by their LFs. A comment that holds any other
  line break is a mistake: a lone CR, a vertical tab, a form feed, U+0085, U+2028 or U+2029. Outside a
  comment, a lone CR or a form feed counts as a space.
- With no `mass`, it's 5% of what Mastin's relation gives for the height.
- A mass has two meanings if, after any `+`, it's just one to three digits that don't start with 0, a
  point and three digits. In any other number, the point is a decimal point.
- There's at most one `start`, with just the digits of `2010-04-14 09:00 UTC`: a real date from 1900
  to 2099, and a time from 00:00 to 23:59.
- The grains' shares can have any number of places, and their total has to round to 100.0000%. Each
  is kept to within a millionth of the mass.
- Heights are rounded to meters, the mass to kilograms, and the duration to minutes.

### The options
- An `--at` that isn't whole minutes is refused. Times are shown in order, once each.
- Bands begin and end at multiples of FL050, and may overlap. A flight level is taken as a height
  above sea level, and one on a boundary belongs to the band above.
- `--radius` is rounded up to whole squares beyond the vent's own, and can be at most 500 of them. The
  far edge is rounded in the same way, even for squares too small to draw so wide a map.
- Each grain size gets its share of `--particles`, rounded up, and at least one.
- Without `--advisory`, any `--round` is refused for that, even 1 or a value that's wrong anyway.

### How ash moves, and where it's counted
- Ash comes out at an even rate, a whole particle at a time. It starts straight above the vent, with
  three quarters of it in the upper half of the column.
- A layer's wind is the same everywhere and at all times. The top layer's also blows above its top.
- The ground is at sea level everywhere. Grains only leave the air by falling: there's no rain or
  clumping. They're taken to weigh 2,300 kg/m³, and fall through the standard atmosphere, which
  is taken to keep one temperature from 11 km up. Their slip through thin air is left out.
- A step keeps the speed and wind that it starts with, so a coarse grain can miss a thin layer.
- Airborne and Fallen are the ash on the chosen map at that time. Off the map is all the rest, in
  the air or on the ground.
- Ash exactly on a border belongs to the square east or south of it, unless that's the far edge.

### Warnings
- There's a warning if one particle's mass is enough to put a cell above the concentration.
- The column is above FL550 if it's above 16,764 m. Either warning about FL550 comes after the one
  about particles. Warnings go to standard error, once each, and change nothing else.

### The picture
- An outline leaves about one square to spare, and clear air within it may be drawn as a hole. The
  printed areas leave out that margin. Where ash reaches the map's edge, the frame cuts its line off.
- Polygons are unfilled, and are drawn over all the outlines.
- A map's notes each have a line between it and its legend, so they cover nothing. A picture only
  makes room for them if it has some.
- Fallen ash is drawn as it lies at the last chosen time. Less than 0.1 g/m² isn't shaded.
- The heading gives the mass rounded up to whole tonnes.
- The coasts are a rough sketch, and play no part in the result.
- The picture replaces any file of its name, except the scenario. If it goes to standard output's own
  file or pipe, the tables and any advisory go to standard error.

### The advisory
- Its times and bands are in the tables' order, and each polygon has a line. A time's remarks follow
  its bands: `RMK: ASH ABOVE FL550 IS LEFT OUT`, and then `RMK: ASH OFF THE MAP IS LEFT OUT`.
- Polygons are worked out exactly, on the flat map. Each square of a band's area has its sides moved
  out by 10 km, and begins as its own cloud. Clouds whose convex hulls overlap or touch, even at a
  point, become one, until none do.
- Each hull gives one polygon. While that has more than seven corners, the side that adds the least
  area is dropped, by extending the two beside it until they meet beyond it, if they ever would.
  A tie goes to the earliest side, clockwise from the first corner as it then is.
- A shape's first corner is its topmost, and the leftmost of those. Polygons are listed by their
  hulls' first corners, and corners go clockwise from the first. A point along a side is no corner.
- Polygons may overlap, and aren't cut at the map's edge, though the picture's frame hides the rest.
- A position is on a globe of radius 6,371 km. A corner is rounded once, from its exact place. After
  that, the equator is N, and 0° and 180° are E. Rounding drops no corner, even if two round alike,
  and reorders none.
- If the nearest multiples would leave a square of a band's area in none of the band's polygons, the
  first polygon that had it with 10 km to spare gets other multiples. Its sides move out until its
  rounded corners take in its squares, and then each corner in turn goes back as far as they allow.
  The band's other polygons keep the nearest multiples. There's no warning.
