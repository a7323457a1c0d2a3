// Finds the discounts for changing between operators.
import ./definition { TransferDiscount }
import ./network { Network }
import ./route { Ride }
import ./units { Money }

// What a ride's operator offers for the transfer onto that ride, and for the one off it.
pub data Offer { boarding: Money, leaving: Money }

// A change from one ride to the next, as far as a discount depends on it.
pub data Transfer { from_operator: Str, arrival: Str, to_operator: Str, departure: Str }

pub fn between(before: Ride, after: Ride) -> Transfer {
  Transfer {
    from_operator: before.operator(),
    arrival: before.to(),
    to_operator: after.operator(),
    departure: after.from(),
  }
}

pub fn offer(network: Network, rides: [Ride], at: Size) -> Offer {
  require at < rides.size

  ride = rides[at]
  var found = Offer { boarding: 0, leaving: 0 }
  if at > 0 {
    found.boarding = share(network, ride.operator(), between(rides[at - 1], ride))
  }

  if at + 1 < rides.size {
    found.leaving = share(network, ride.operator(), between(ride, rides[at + 1]))
  }

  found
}

// A discount comes off the base fare alone, and stops when that's used up.
pub fn Offer.discount_on(self, base_fare: Money) -> Money {
  claim result == min(@boarding + @leaving, base_fare)

  first = min(@boarding, base_fare)
  first + min(@leaving, base_fare - first)
}

// One operator's share of the largest discount that fits a transfer.
pub fn share(network: Network, operator: Str, transfer: Transfer) -> Money {
  claim result == share_due(network, operator, transfer)

  fitting = network.transfer_discounts().filter(discount => applies_to(discount, transfer))
  prove every discount in fitting {
    discount.shares.values().sum(part => i128(part)) == worth(discount)
  }

  best = fitting.max_by(discount => discount.shares.values().sum(part => i128(part))) else return 0
  prove every other in fitting { worth(other) <= worth(best) }
  prove any first in 0..fitting.size {
    identical(fitting[first], best)
      and every earlier in 0..first { worth(fitting[earlier]) < worth(best) }
  }

  best.shares.get(operator) else panic("a discount that fits names both operators")
}

fn applies_to(discount: TransferDiscount, transfer: Transfer) -> Bool {
  if transfer.from_operator == transfer.to_operator { return false }
  if not (discount.shares.has(transfer.from_operator)
      and discount.shares.has(transfer.to_operator)) {
    return false
  }

  stations = discount.at else return true
  stations.has(transfer.arrival) or stations.has(transfer.departure)
}

pub spec fn Offer.total(self) -> Int { @boarding + @leaving }

// An operator's share of the first discount that fits a transfer and that no other such one beats.
pub spec fn share_due(network: Network, operator: Str, transfer: Transfer) -> Money {
  fitting = network.transfer_discounts().filter(discount => applies_to(discount, transfer))
  best = fitting.first_where(discount => every other in fitting { worth(other) <= worth(discount) })
  best?.shares.get(operator) else 0
}

spec fn worth(discount: TransferDiscount) -> Int { discount.shares.values().sum() }
