// Takes one ride from its base fare to what the rider pays for it.
import ./base_fare { BaseFare }
import ./child
import ./definition { Operator }
import ./express { Supplement }
import ./network { Network }
import ./route { Ride }
import ./transfers { Offer }
import ./trip { Refusal, Rider }
import ./units { Money }

pub data Charge {
  operator: Text,
  from: Text,
  to: Text,
  base: BaseFare,
  discount: Money,
  supplements: List<Supplement>,
  child_reduction: Money,
  amount: Money,  // What the rider pays for this ride.
}

pub fn new(network: Network, ride: Ride, base: BaseFare, offer: Offer, rider: Rider) -> Charge {
  claim succeeds == can_be_charged(network, ride, base, offer)
  claim if succeeds { result.base == base and result.operator == ride.operator() }
  claim if succeeds { result.from == ride.from() and result.to == ride.to() }
  claim if succeeds { result.discount == min(offer.total(), base.price) }
  claim if succeeds {
    express.supplements(network, ride) returns due and result.supplements == due
  }

  claim if succeeds {
    extras = result.supplements.sum(extra => extra.price)
    adult = base.price - result.discount + extras
    result.amount + result.child_reduction == adult
      and adult <= Int.max_value()
      and network.operator(ride.operator()) returns _
      and result.amount == price_for(rider, network.operator(ride.operator()), base, extras, adult)
  }

  discount = offer.discount_on(base.price)
  supplements = express.supplements(network, ride)
  var adult = base.price - discount
  for extra in supplements {
    adult = adult.checked_add(extra.price) else fail Refusal.too_large
  }

  extras = supplements.sum(extra => extra.price)
  amount = price_for(rider, network.operator(ride.operator()), base, extras, adult)
  Charge {
    operator: ride.operator(),
    from: ride.from(),
    to: ride.to(),
    base,
    discount,
    supplements,
    child_reduction: adult - amount,
    amount,
  }
}

// Its expresses have prices, and the adult's price for the ride isn't too large to hold.
pub spec fn can_be_charged(network: Network, ride: Ride, base: BaseFare, offer: Offer) -> Bool {
  express.total(network, ride) is some(extra)
    and max(base.price - offer.total(), 0) + extra <= Int.max_value()
}

// `adult` is the adult's price for the ride, and `extras` the part of it that's supplements.
pub fn price_for(
  rider: Rider,
  operator: Operator,
  base: BaseFare,
  extras: Money,
  adult: Money,
) -> Money {
  proved require extras <= adult

  if rider == :adult { return adult }
  flat_fare = operator.child_flat_fare else return child.price(adult, operator.child_rounding)

  // A flat fare stands for the base fare, so a ride that passes cover in full has none.
  due = if base.is_charged() { flat_fare } else { 0 }
  child.flat_price(due, extras, adult, operator.child_rounding)
}

// What a proof varies when it compares two charges for one ride.
pub data Basis { base: BaseFare, offer: Offer, rider: Rider }

// What an adult pays, apart from supplements.
pub spec fn Basis.discounted(self) -> Money { max(@base.price - @offer.total(), 0) }

// This is what terms at least as good come to on one ride.
pub spec fn Basis.is_as_good_as(self, other: Basis) -> Bool {
  has_rate_as_good(@rider, other.rider)
    and @discounted() <= other.discounted()
    and (other.base.is_charged() or not @base.is_charged())
}

pub spec fn has_rate_as_good(rider: Rider, other: Rider) -> Bool {
  rider == :child or other == :adult
}

// This is for a ride with no express.
pub proof fn price_for_keeps_order(operator: Operator, better: Basis, worse: Basis) {
  require better.is_as_good_as(worse)

  claim price_for(better.rider, operator, better.base, 0, better.discounted())
    <= price_for(worse.rider, operator, worse.base, 0, worse.discounted())
}

// A lower base fare or none, a larger offer and being a child can each only lower a charge.
pub proof fn keeps_order(network: Network, ride: Ride, better: Basis, worse: Basis) {
  require better.is_as_good_as(worse)

  claim if new(network, ride, better.base, better.offer, better.rider) returns less
      and new(network, ride, worse.base, worse.offer, worse.rider) returns more {
    less.amount <= more.amount
  }

  prove every less: Money, more: Money, rounding: child.Rounding {
    if less <= more { child.price(less, rounding) <= child.price(more, rounding) }
  } by {
    if less <= more { child.keeps_order(less, more, rounding) }
  }
}
