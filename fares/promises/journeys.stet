// What the claims on `cheapest` mean.
part of fares

import ../../src/search/promises/allowed { is_allowed, may_ride, never_reboards, rides_line }

spec fn has_its_trips_quote(network: Network, journey: Journey, found: PricedRoute) -> Bool {
  opaque
  price(network, journey.by_way_of(found.route)) returns quoted and identical(quoted, found.quote)
}

// The route is allowed, and this is what it gets as a trip.
spec fn is_refused_for(network: Network, journey: Journey, legs: [Leg], reason: Refusal) -> Bool {
  opaque
  is_allowed(network, journey, legs) and price(network, journey.by_way_of(legs)) fails reason
}

spec fn needs_a_train(network: Network, journey: Journey) -> Bool {
  (any line: Text { network.stops_at(line, journey.from) })
    and (any line: Text { network.stops_at(line, journey.to) })
    and not network.connects(journey.from, journey.to)
}

// No valid pass has a leg on an unknown line, or a faulty one on a line of an allowed route.
pub spec fn has_usable_passes(network: Network, journey: Journey) -> Bool {
  opaque
  every pass in journey.passes {
    journey.date < pass.first_day or pass.last_day < journey.date or every leg in pass.route {
      track.between(network, leg.line, leg.from, leg.to) is not none
        or (network.line(leg.line) is not none and not may_ride(network, journey, leg.line))
    }
  }
}
