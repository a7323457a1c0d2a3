// Proves that neither holding more passes nor being a child raises the fare for a trip or a
// journey, or gets it refused.
part of fares

// The rider swaps their passes for `more`, which cover all that those did: longer ones, or further
// ones.
pub proof fn more_passes_never_cost_more(network: Network, trip: Trip, more: List<Pass>) {
  require passes.has_usable_passes(network, Trip { ..trip, passes: more })
  require every section: Section {
    if Wallet.of_trip(trip).covers(network, section) {
      Wallet.of_trip(Trip { ..trip, passes: more }).covers(network, section)
    }
  }

  claim if price(network, trip) returns before {
    price(network, Trip { ..trip, passes: more }) returns after and after.total <= before.total
  }

  if route.rides(network, trip.route) returns rides
      and Cover.of_trip(network, trip) returns narrower
      and Cover.of_trip(network, Trip { ..trip, passes: more }) returns wider {
    better_terms_cost_less(
      network,
      rides,
      Terms { rider: trip.rider, cover: wider },
      Terms { rider: trip.rider, cover: narrower },
    )
  }
}

pub proof fn a_pass_never_costs_more(network: Network, trip: Trip) {
  claim if price(network, trip) returns shown
      and price(network, Trip { ..trip, passes: [] }) returns withheld {
    shown.total <= withheld.total
  }

  claim if price(network, Trip { ..trip, passes: [] }) returns _
      and passes.has_usable_passes(network, trip) {
    not (price(network, trip) fails)
  }

  if passes.has_usable_passes(network, trip) {
    more_passes_never_cost_more(network, Trip { ..trip, passes: [] }, trip.passes)
  }
}

pub proof fn a_child_never_pays_more(network: Network, trip: Trip) {
  claim if price(network, Trip { ..trip, rider: :child }) returns child
      and price(network, Trip { ..trip, rider: :adult }) returns adult {
    child.total <= adult.total
  }

  claim if price(network, Trip { ..trip, rider: :adult }) returns _ {
    not (price(network, Trip { ..trip, rider: :child }) fails)
  }

  if route.rides(network, trip.route) returns rides
      and Cover.of_trip(network, Trip { ..trip, rider: :adult }) returns cover {
    better_terms_cost_less(
      network,
      rides,
      Terms { rider: :child, cover },
      Terms { rider: :adult, cover },
    )
  }
}

// Who a trip's rides are priced for, and what their passes cover.
data Terms { rider: Rider, cover: Cover }

spec fn Terms.are_as_good_as(self, other: Terms) -> Bool {
  (@rider == :child or other.rider == :adult)
    and every section: Section { @cover.has(section) or not other.cover.has(section) }
}

// Compares two quotes for the same rides, one charge at a time.
proof fn better_terms_cost_less(network: Network, rides: [Ride], better: Terms, worse: Terms) {
  require better.are_as_good_as(worse)

  claim if quote_for(network, rides, worse.rider, worse.cover) returns _ {
    not (quote_for(network, rides, better.rider, better.cover) fails)
  }

  claim if quote_for(network, rides, better.rider, better.cover) returns less
      and quote_for(network, rides, worse.rider, worse.cover) returns more {
    less.total <= more.total
  }

  if charges_for(network, rides, worse.rider, worse.cover) returns more {
    prove every at in 0..rides.size { can_be_charged_at(network, rides, better.cover, at) } by {
      better_terms_can_be_charged(network, rides, better, worse, at, more[at])
    }

    if charges_for(network, rides, better.rider, better.cover) returns less {
      prove every at in 0..rides.size { less[at].amount <= more[at].amount } by {
        base_fare.keeps_order(network, rides[at], better.cover, worse.cover)
        charge.keeps_order(
          network,
          rides[at],
          (less[at].base, transfers.offer(network, rides, at), better.rider),
          (more[at].base, transfers.offer(network, rides, at), worse.rider),
        )
      }

      prove less.sum(priced => priced.amount) <= more.sum(priced => priced.amount)
    }
  }
}

proof fn better_terms_can_be_charged(
  network: Network,
  rides: [Ride],
  better: Terms,
  worse: Terms,
  at: Size,
  priced: Charge,
) {
  require better.are_as_good_as(worse), at < rides.size
  require base_fare.new(network, rides[at], worse.cover) returns base and priced.base == base
  require is_charge_at(network, rides, worse.rider, at, priced)

  claim can_be_charged_at(network, rides, better.cover, at)

  base_fare.keeps_order(network, rides[at], better.cover, worse.cover)
  base_fare.more_cover_fits_the_table(network, rides[at], better.cover, worse.cover)
}

pub proof fn more_passes_never_make_a_journey_dearer(
  network: Network,
  journey: Journey,
  more: List<Pass>,
) {
  spec better = Journey { ..journey, passes: more }

  require has_usable_passes(network, better)
  require every section: Section {
    if Wallet.of_journey(journey).covers(network, section) {
      Wallet.of_journey(better).covers(network, section)
    }
  }

  claim if cheapest(network, journey) returns _ { not (cheapest(network, better) fails) }
  claim if cheapest(network, journey) returns before and cheapest(network, better) returns after {
    after.quote.total <= before.quote.total
  }

  if cheapest(network, journey) returns before {
    the_same_routes_are_allowed(network, journey, better)
    prove every leg in before.route { may_ride(network, better, leg.line) }
    more_passes_never_cost_more(network, journey.by_way_of(before.route), more)
    found_route_has_a_fare(network, better, journey, before)
    prove if has_tried(network, better, before.route) {
      price(network, better.by_way_of(before.route)) returns quoted
        and quoted.total <= before.quote.total
    }
  }
}

pub proof fn a_childs_journey_is_never_dearer(network: Network, journey: Journey) {
  require journey.rider == :adult

  spec better = Journey { ..journey, rider: :child }

  claim if cheapest(network, journey) returns _ { not (cheapest(network, better) fails) }
  claim if cheapest(network, journey) returns adult and cheapest(network, better) returns child {
    child.quote.total <= adult.quote.total
  }

  if cheapest(network, journey) returns adult {
    the_same_routes_are_allowed(network, journey, better)
    a_child_never_pays_more(network, journey.by_way_of(adult.route))
    found_route_has_a_fare(network, better, journey, adult)
    prove if has_tried(network, better, adult.route) {
      price(network, better.by_way_of(adult.route)) returns quoted
        and quoted.total <= adult.quote.total
    }
  }
}

// If the search on better terms skipped the route that was found on worse ones, it wasn't cheaper.
proof fn found_route_has_a_fare(
  network: Network,
  better: Journey,
  worse: Journey,
  found: PricedRoute,
) {
  require has_terms_as_good(network, better, worse), is_allowed(network, worse, found.route)
  require has_tried(network, worse, found.route), has_its_trips_quote(network, worse, found)

  claim fare_of(network, better, found.route) is some(fare) and fare <= found.quote.total

  if price(network, worse.by_way_of(found.route)) returns quoted {
    prove quoted.total == found.quote.total
    fare_is_within_the_price(network, better, found.route, worse, found.route)
  }
}

proof fn the_same_routes_are_allowed(network: Network, one: Journey, other: Journey) {
  require one.from == other.from, one.to == other.to, one.max_changes == other.max_changes

  claim every legs: List<Leg> {
    is_allowed(network, one, legs) == is_allowed(network, other, legs)
  }

  claim every line: Text {
    may_ride(network, one, line) == may_ride(network, other, line)
  }
}
