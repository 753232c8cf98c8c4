// Where all the ash is at one time, in whole kilograms.
import ./tally { Deposits, Tally }
import ./units { Kilograms }

// The totals that the user is shown.
pub data Ledger {
  released: Kilograms = 0,
  airborne: Kilograms = 0,
  fallen: Kilograms = 0,
  off_map: Kilograms = 0,
}

// One batch's part of a census.
pub data Sighting { ledger: Ledger, air: Deposits, ground: Deposits }

pub data Census { ledger: Ledger = Ledger {}, air: Tally, ground: Tally }

// The order in which sightings are added makes no difference.
pub fn Census.add(edit self, sighting: Sighting) {
  @ledger.released += sighting.ledger.released
  @ledger.airborne += sighting.ledger.airborne
  @ledger.fallen += sighting.ledger.fallen
  @ledger.off_map += sighting.ledger.off_map
  @air.add(sighting.air)
  @ground.add(sighting.ground)
}
