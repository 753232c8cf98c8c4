# Notes

## Open questions about the spec
- **How much ash is there?** The spec gives a height and a duration but no mass. Unless the scenario
  has a `mass`, it's 5% of what Mastin's relation gives for the height, which is the share that is
  usually taken to get beyond the volcano.
- **What is a cell?** Here it's a square of the map, 5,000 ft deep. A band's outline takes in a
  square if any of its cells in the band is above the concentration. Averaging over the whole band
  would hide a thin, dense sheet of ash.
- **What tolerance?** One minute's SIMD step ends within 1 m of the plain step's on each level axis.
  In height it's within 1% of the distance fallen, plus 1 cm.

## Rules that must always hold
1. No ash appears or vanishes. What's been released equals what's airborne, fallen and carried off
   the map, to the kilogram, and when the eruption is over all of it has been released.
2. Every cell above the chosen concentration lies wholly inside an outline of its band.
3. One SIMD step puts a particle where a plain step would, within the tolerance.
4. The same scenario and seed give the same picture, whichever other times are asked for.
5. Ash that has fallen or left the map stays where it is.
6. A scenario with a mistake in it is refused with the reason, and is never guessed at.
