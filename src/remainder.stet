// Sums up the end of a route in a few numbers, which are all that its start needs to bound the
// fare. They're worked out backward, from the journey's end, and never overstate the truth.
import ./base_fare { BaseFare }
import ./charge
import ./network { Operator }
import ./track { Section }
import ./transfers { Offer }
import ./trip { Rider }
import ./units { Km, Money }
import ./stint

pub data Remainder {
  // What's left to pay for on the ride that the rider is on.
  charged: stint.Stint = stint.Stint {},
  leaving: Money = 0,        // Its operator's share for the transfer at that ride's end.
  later: Money? = 0,         // The fare for the rides after it, unless one is beyond its table.
  legs: Size,                // How many the whole route has.
  meters: stint.Meters = 0,  // How far is left to go, covered or not.
}

// What remains at the journey's end. The second stands for a route that turns out to have no price,
// which only its legs and distance can rank.
pub fn at_the_end(legs: Size) -> List<Remainder> {
  [Remainder { legs }, Remainder { legs, later: none }]
}

// What remains on boarding a leg, if `self` remains at its end.
pub fn Remainder.with_leg(self, charged: stint.Stint, km: Km) -> Remainder {
  Remainder { ..self, charged: charged.joined(@charged), meters: @meters.saturating_add(km.units) }
}

// What remains before a ride, if `self` remains at its start. For the transfer onto it, `boarding`
// is this operator's share, and `leaving` is the other's.
pub fn Remainder.before_ride(
  self,
  operator: Operator,
  rider: Rider,
  boarding: Money,
  leaving: Money,
) -> Remainder {
  var before = Remainder { ..self, charged: stint.Stint {}, leaving, later: none }
  if @later is some(later) and @charged.base_price(operator) is some(price) {
    base = BaseFare { covered_km: 0, charged_km: @charged.km(), price }
    offer = Offer { boarding, leaving: @leaving }
    before.later = later.checked_add(local_fare(operator, rider, base, offer))
  }

  before
}

// What a ride costs if it takes no express.
fn local_fare(operator: Operator, rider: Rider, base: BaseFare, offer: Offer) -> Money {
  charge.price_for(rider, operator, base, 0, base.price - offer.discount_on(base.price))
}

// However a route starts, this remainder can stand for the other.
fn Remainder.is_as_good_as(self, other: Remainder) -> Bool {
  theirs = other.later else return @later is none and (@legs, @meters) <= (other.legs, other.meters)
  @later is some(mine)
    and (mine, @legs, @meters) <= (theirs, other.legs, other.meters)
    and @leaving >= other.leaving
    and @charged.is_as_good_as(other.charged)
}

// Adds a remainder, and keeps only those that could be the best for some start of a route.
pub fn keep_best(edit kept: List<Remainder>, found: Remainder) {
  if kept.any(other => other.is_as_good_as(found)) { return }
  kept.retain(other => not found.is_as_good_as(other))
  kept.push(found)
}
