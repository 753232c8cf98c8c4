// Where all the ash is at one time, in whole kilograms.
import ./tally { Deposits, Tally }
import ./units { Kilograms }

// What has become of the particles that have been born.
pub data Fates { airborne: Kilograms = 0, fallen: Kilograms = 0, off_map: Kilograms = 0 }

// The totals that the user is shown.
pub data Ledger { released: Int, airborne: Kilograms, fallen: Kilograms, off_map: Kilograms }
  where released == airborne + fallen + off_map

// One batch's part of a census.
pub data Sighting { fates: Fates, air: Deposits, ground: Deposits }

pub data Census { fates: Fates = Fates {}, air: Tally, ground: Tally }

// The order in which sightings are added makes no difference.
pub fn Census.add(edit self, sighting: Sighting) {
  @fates.airborne += sighting.fates.airborne
  @fates.fallen += sighting.fates.fallen
  @fates.off_map += sighting.fates.off_map
  @air.add(sighting.air)
  @ground.add(sighting.ground)
}
