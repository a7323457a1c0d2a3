// Tables that give a price for a distance.
import json { Json }
import ./units { Km, Money }

// The price of any distance up to and including `up_to_km`. Without that, the band has no end.
pub data Band is Json { up_to_km: Km? = none, price: Money }

// Prices mustn't fall with distance, or a pass could raise a fare by shortening the ride.
pub type Bands = List<Band>
  where not it.is_empty(), "needs at least one band",
    is_rising(it), "each band must reach further than the one before, and cost no less"

fn is_rising(bands: [Band]) -> Bool {
  every at in 1..bands.size { bands[at].may_follow(bands[at - 1]) }
}

fn Band.may_follow(self, previous: Band) -> Bool {
  start = previous.up_to_km else return false
  @price >= previous.price and (if @up_to_km is some(end) { end > start } else { true })
}

fn Band.reaches(self, km: Km) -> Bool {
  if @up_to_km is some(end) { km <= end } else { true }
}

// Returns none if the distance is beyond the last band.
pub fn price(bands: Bands, km: Km) -> Money? { bands.first_where(band => band.reaches(km))?.price }

pub proof fn shorter_is_never_dearer(bands: Bands, shorter: Km, longer: Km) {
  require shorter <= longer

  claim if price(bands, longer) is some(most) {
    price(bands, shorter) is some(less) and less <= most
  }
}
