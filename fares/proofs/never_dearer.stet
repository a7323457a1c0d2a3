// Proves that neither holding more passes nor being a child raises the fare for a trip or a
// journey, or gets it refused.
part of fares

import ../../src/charge { Basis }

// The rider swaps their passes for `more`, which cover all that those did: longer ones, or further
// ones.
pub proof fn more_passes_never_cost_more(network: Network, trip: Trip, more: List<Pass>) {
  spec better = Trip { ..trip, passes: more }

  require passes.has_usable_passes(network, better)
  require Terms.of_trip(better).are_as_good_as(network, Terms.of_trip(trip))

  claim if price(network, trip) returns before {
    price(network, better) returns after and after.total <= before.total
  }

  better_terms_cost_less(network, better, trip)
}

pub proof fn a_child_never_pays_more(network: Network, trip: Trip) {
  claim if price(network, Trip { ..trip, rider: :child }) returns child
      and price(network, Trip { ..trip, rider: :adult }) returns adult {
    child.total <= adult.total
  }

  claim if price(network, Trip { ..trip, rider: :adult }) returns _ {
    not (price(network, Trip { ..trip, rider: :child }) fails)
  }

  if passes.has_usable_passes(network, trip) {
    better_terms_cost_less(network, Trip { ..trip, rider: :child }, Trip { ..trip, rider: :adult })
  }
}

// Compares two quotes for the same route, one charge at a time.
proof fn better_terms_cost_less(network: Network, better: Trip, worse: Trip) {
  require better.route == worse.route, passes.has_usable_passes(network, better)
  require Terms.of_trip(better).are_as_good_as(network, Terms.of_trip(worse))

  claim if price(network, worse) returns _ { not (price(network, better) fails) }
  claim if price(network, better) returns less and price(network, worse) returns more {
    less.total <= more.total
  }

  if route.rides(network, worse.route) returns rides
      and Cover.of_trip(network, better) returns wider
      and Cover.of_trip(network, worse) returns narrower
      and charges_for(network, rides, worse.rider, narrower) returns more {
    prove wider.includes(narrower)
    prove every at in 0..rides.size { can_be_charged_at(network, rides, wider, at) } by {
      more_cover_can_be_charged(network, rides, worse.rider, wider, narrower, at, more[at])
    }

    if charges_for(network, rides, better.rider, wider) returns less {
      prove every at in 0..rides.size { less[at].amount <= more[at].amount } by {
        offer = transfers.offer(network, rides, at)
        base_fare.keeps_order(network, rides[at], wider, narrower)
        charge.keeps_order(
          network,
          rides[at],
          Basis { base: less[at].base, offer, rider: better.rider },
          Basis { base: more[at].base, offer, rider: worse.rider },
        )
      }

      prove less.sum(priced => priced.amount) <= more.sum(priced => priced.amount)
    }
  }
}

proof fn more_cover_can_be_charged(
  network: Network,
  rides: [Ride],
  rider: Rider,
  wider: Cover,
  narrower: Cover,
  at: Size,
  priced: Charge,
) {
  require at < rides.size, wider.includes(narrower)
  require base_fare.new(network, rides[at], narrower) returns base and priced.base == base
  require is_charge_at(network, rides, rider, at, priced)

  claim can_be_charged_at(network, rides, wider, at)

  base_fare.keeps_order(network, rides[at], wider, narrower)
  base_fare.more_cover_fits_the_table(network, rides[at], wider, narrower)
}

pub proof fn more_passes_never_make_a_journey_dearer(
  network: Network,
  journey: Journey,
  more: List<Pass>,
) {
  spec better = Journey { ..journey, passes: more }

  require has_usable_passes(network, better)
  require Terms.of_journey(better).are_as_good_as(network, Terms.of_journey(journey))

  claim if cheapest(network, journey) returns _ { not (cheapest(network, better) fails) }
  claim if cheapest(network, journey) returns before and cheapest(network, better) returns after {
    after.quote.total <= before.quote.total
  }

  if cheapest(network, journey) returns before {
    the_same_routes_are_allowed(network, journey, better)
    prove every leg in before.route { may_ride(network, better, leg.line) }
    more_passes_never_cost_more(network, journey.by_way_of(before.route), more)
    found_route_has_a_fare(network, better, journey, before)
    prove if has_tried(network, better, before.route) {
      price(network, better.by_way_of(before.route)) returns quoted
        and quoted.total <= before.quote.total
    }
  }
}

pub proof fn a_childs_journey_is_never_dearer(network: Network, journey: Journey) {
  require journey.rider == :adult

  spec better = Journey { ..journey, rider: :child }

  claim if cheapest(network, journey) returns _ { not (cheapest(network, better) fails) }
  claim if cheapest(network, journey) returns adult and cheapest(network, better) returns child {
    child.quote.total <= adult.quote.total
  }

  if cheapest(network, journey) returns adult {
    the_same_routes_are_allowed(network, journey, better)
    a_child_never_pays_more(network, journey.by_way_of(adult.route))
    found_route_has_a_fare(network, better, journey, adult)
  }
}

// If the search on better terms skipped the route that was found on worse ones, it wasn't cheaper.
proof fn found_route_has_a_fare(
  network: Network,
  better: Journey,
  worse: Journey,
  found: PricedRoute,
) {
  require Terms.of_journey(better).are_as_good_as(network, Terms.of_journey(worse))
  require is_allowed(network, worse, found.route)
  require has_tried(network, worse, found.route), has_its_trips_quote(network, worse, found)

  claim fare_of(network, better, found.route) is some(fare) and fare <= found.quote.total

  if price(network, worse.by_way_of(found.route)) returns quoted {
    prove quoted.total == found.quote.total
    fare_is_within_the_price(network, better, found.route, worse, found.route)
  }
}

proof fn the_same_routes_are_allowed(network: Network, one: Journey, other: Journey) {
  require one.from == other.from, one.to == other.to, one.max_changes == other.max_changes

  claim every legs: List<Leg> {
    is_allowed(network, one, legs) == is_allowed(network, other, legs)
  }

  claim every line: Text {
    may_ride(network, one, line) == may_ride(network, other, line)
  }
}
