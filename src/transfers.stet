// Finds the discounts for changing between operators.
import ./network { Network, TransferDiscount }
import ./route { Ride }
import ./units { Money }

// What a ride's operator offers for the transfer onto that ride, and for the one off it.
pub data Offer { boarding: Money, leaving: Money }

pub fn offer(network: Network, rides: [Ride], at: Size) -> Offer {
  require at < rides.size

  ride = rides[at]
  var found = Offer { boarding: 0, leaving: 0 }
  if at > 0 {
    found.boarding = share(network, ride.operator(), rides[at - 1], ride)
  }

  if at + 1 < rides.size {
    found.leaving = share(network, ride.operator(), ride, rides[at + 1])
  }

  found
}

// A discount comes off the base fare alone, and stops when that's used up.
pub fn Offer.discount_on(self, base_fare: Money) -> Money {
  claim result == min(@boarding + @leaving, base_fare)

  first = min(@boarding, base_fare)
  first + min(@leaving, base_fare - first)
}

// One operator's share of the largest discount that fits a transfer.
fn share(network: Network, operator: Str, before: Ride, after: Ride) -> Money {
  claim result == share_due(network, operator, before, after)

  fitting = network.transfer_discounts().filter(discount => fits(discount, before, after))
  prove every discount in fitting {
    discount.shares.values().sum(part => i128(part)) == worth(discount)
  }

  best = fitting.max_by(discount => discount.shares.values().sum(part => i128(part))) else return 0
  prove every other in fitting { worth(other) <= worth(best) }
  prove any first in 0..fitting.size {
    identical(fitting[first], best)
      and every earlier in 0..first { worth(fitting[earlier]) < worth(best) }
  }

  best.shares.get(operator) else panic("a discount that fits names both operators")
}

fn fits(discount: TransferDiscount, before: Ride, after: Ride) -> Bool {
  if before.operator() == after.operator() { return false }
  if not (discount.shares.has(before.operator()) and discount.shares.has(after.operator())) {
    return false
  }

  stations = discount.at else return true
  stations.has(before.to()) or stations.has(after.from())
}

pub spec fn Offer.total(self) -> Int { @boarding + @leaving }

// An operator's share of the first discount that fits a transfer and that no other such one beats.
pub spec fn share_due(network: Network, operator: Str, before: Ride, after: Ride) -> Money {
  fitting = network.transfer_discounts().filter(discount => fits(discount, before, after))
  best = fitting.first_where(discount => every other in fitting { worth(other) <= worth(discount) })
  best?.shares.get(operator) else 0
}

spec fn worth(discount: TransferDiscount) -> Int { discount.shares.values().sum() }
