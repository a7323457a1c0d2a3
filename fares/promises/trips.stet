// What the claims on `price` mean.
part of fares

import ../../src/track { Section }

// The route is on the network's track, the passes are usable, and each ride is within its tables.
pub spec fn can_be_ridden(network: Network, trip: Trip) -> Bool {
  opaque
  route.can_be_followed(network, trip.route)
    and passes.has_usable_passes(network, trip)
    and if route.rides(network, trip.route) returns rides {
      every ride in rides {
        full_fare(network, ride, uncovered(network, trip, ride)) is not none
      }
    }
}

spec fn has_room_for_full_fare(network: Network, trip: Trip) -> Bool {
  opaque
  if route.rides(network, trip.route) returns rides {
    rides.sum(ride => full_fare(network, ride, uncovered(network, trip, ride)) else 0)
      <= Int.max_value()
  }
}

// A ride's table price and supplements, before any special, discount or child's reduction.
spec fn full_fare(network: Network, ride: Ride, charged: [Section]) -> Int? {
  (try base_fare.table_price(network, ride, charged)) + (try express.total(network, ride))
}

spec fn uncovered(network: Network, trip: Trip, ride: Ride) -> [Section] {
  ride.sections().filter(section => not Wallet.of_trip(trip).covers(network, section))
}

// Every meter between the stations of a ride's legs is either covered or charged, and no other is.
spec fn accounts_for_distance(network: Network, ride: Ride, base: BaseFare) -> Bool {
  base.covered_km + base.charged_km == ride.legs.sum(traced => route.distance(network, traced.leg))
}

spec fn spares_covered_sections(network: Network, trip: Trip, ride: Ride, base: BaseFare) -> Bool {
  charged = uncovered(network, trip, ride)
  base.charged_km == charged.sum(section => section.km())
    and if charged.size == 0 { base.price == 0 }
}

// The whole charged distance is priced once, by the operator's table or a lower special of its own.
spec fn pays_one_base_fare(network: Network, ride: Ride, base: BaseFare) -> Bool {
  if base.charged_km > 0 {
    network.find_operator(ride.operator()) is some(operator)
      and bands.price(operator.fares, base.charged_km) is some(listed)
      and if base.short_hop is some(name) {
        base.price < listed
          and any hop in operator.short_hops { hop.name == name and hop.price == base.price }
      } else {
        base.price == listed
      }
  }
}

// A ride gets its operator's share for the transfer at each end, up to its base fare, and no other
// discount. Passes play no part in the shares.
spec fn gets_its_discounts(network: Network, rides: [Ride], at: Int, priced: Charge) -> Bool {
  ride = rides.get(at) else return false
  var due = 0
  if at > 0 {
    due += transfers.share_due(network, ride.operator(), transfers.between(rides[at - 1], ride))
  }

  if at + 1 < rides.size {
    due += transfers.share_due(network, ride.operator(), transfers.between(ride, rides[at + 1]))
  }

  priced.discount == min(due, priced.base.price)
}

// The steps that a charge shows come to its amount, and a discount stops at the base fare.
spec fn adds_up(network: Network, ride: Ride, priced: Charge) -> Bool {
  extra = priced.supplements.sum(supplement => supplement.price)
  express.total(network, ride) == extra
    and priced.discount <= priced.base.price
    and priced.amount == priced.base.price - priced.discount + extra - priced.child_reduction
}

// An adult pays in full. A child pays half, rounded as the ride's operator says, or its flat fare.
spec fn is_riders_price(network: Network, rider: Rider, priced: Charge) -> Bool {
  in_full = priced.amount + priced.child_reduction
  match rider {
    :adult => priced.child_reduction == 0
    :child => network.find_operator(priced.operator) is some(operator)
      and in_full <= Int.max_value()
      and if operator.child_flat_fare is some(flat_fare) {
        is_flat_price(flat_fare, operator.child_rounding, priced)
      } else {
        priced.amount == child.price(in_full, operator.child_rounding)
      }
  }
}

// One flat fare, unless passes cover the whole ride, and half of the sum of the supplements. It
// stops at the adult's price.
spec fn is_flat_price(flat_fare: Money, rounding: Rounding, priced: Charge) -> Bool {
  extra = priced.supplements.sum(supplement => supplement.price)
  due = if priced.base.charged_km == 0 { 0 } else { flat_fare }
  0 <= extra <= Int.max_value()
    and priced.amount
      == min(due + child.price(extra, rounding), priced.amount + priced.child_reduction)
}
