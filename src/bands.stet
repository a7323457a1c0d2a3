// Tables that give a price for a distance.
import json { Json }
import ./units { Km, Money }

// The price of any distance up to and including `up_to_km`. Without that, the band has no end.
pub data Band is Json { up_to_km: Km? = none, price: Money }

// Prices mustn't fall with distance, or a pass could raise a fare by shortening the ride.
pub type Bands = List<Band>
  where not it.is_empty(), "needs at least one band",
    is_rising(it), "each band must reach further than the one before, and cost no less"

fn is_rising(bands: [Band]) -> Bool {
  every at in 1..bands.size { bands[at].may_follow(bands[at - 1]) }
}

fn Band.may_follow(self, previous: Band) -> Bool {
  start = previous.up_to_km else return false
  @price >= previous.price and (if @up_to_km is some(end) { end > start } else { true })
}

fn Band.reaches(self, km: Km) -> Bool {
  if @up_to_km is some(end) { km <= end } else { true }
}

// Returns none if the distance is beyond the last band.
pub fn price(bands: Bands, km: Km) -> Money? {
  claim (result is none) == every band in bands { band.up_to_km is some(end) and end < km }
  claim every at, band in bands {
    if is_in_band(bands, at, km) { result == band.price }
  }

  bands.first_where(band => band.reaches(km))?.price
}

// A band starts where the ones before it end, and includes its own end.
spec fn is_in_band(bands: [Band], at: Int, km: Km) -> Bool {
  0 <= at < bands.size
    and (every earlier in 0..at { bands[earlier].up_to_km is some(end) and end < km })
    and if bands[at].up_to_km is some(end) { km <= end } else { true }
}

pub proof fn shorter_is_never_dearer(bands: Bands, shorter: Km, longer: Km) {
  require shorter <= longer

  claim if price(bands, longer) is some(most) {
    price(bands, shorter) is some(less) and less <= most
  }
}
