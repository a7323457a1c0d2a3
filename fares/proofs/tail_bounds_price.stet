// Proves that `fare_of`, which the forecast bounds, is no more than a route's price as a trip.
part of fares

import ../../src/search/proofs/tail {
  Tail, fare_of, has_all_cover, on_boarding, ride_fare, tail_of, unpaid,
}
import ../../src/transfers { Offer }

// The two journeys may be the same, and so may the two routes.
proof fn fare_is_within_the_price(
  network: Network,
  better: Journey,
  direct: [Leg],
  worse: Journey,
  legs: [Leg],
) {
  require Terms.of_journey(better).are_as_good_as(network, Terms.of_journey(worse))
  require are_alike(network, legs, direct)
  require is_allowed(network, worse, direct)

  spec taken = worse.by_way_of(legs)

  claim if price(network, taken) returns quoted {
    fare_of(network, better, direct) is some(fare) and fare <= quoted.total
  }

  allowed_routes_have_rides(network, worse, direct)
  if price(network, taken) returns quoted
      and route.rides(network, legs) returns these
      and route.rides(network, direct) returns those
      and Cover.of_trip(network, taken) returns cover {
    alike_routes_have_alike_rides(network, legs, direct, these, those)
    prove every at in 0..those.size {
      ride_costs_at_most(
        network,
        better,
        those[at],
        offer_due(network, those, at),
        quoted.charges[at].amount,
      )
    } by {
      prove express.total(network, those[at]) == 0
      prove offer_due(network, these, at) == offer_due(network, those, at)
      prove gets_its_discounts(network, these, at, quoted.charges[at])
      prove quoted.charges[at].discount
        == min(offer_due(network, these, at).total(), quoted.charges[at].base.price)
      ride_fare_is_within_its_charge(
        network,
        better,
        those[at],
        these[at],
        Terms.of_journey(worse),
        cover,
        offer_due(network, those, at),
        quoted.charges[at],
      )
    }

    tail_from_a_ride(network, better, direct, 0, those, 0, quoted.charges)
  }
}

// The route's rides can be listed. Each is with another operator than the last, and has no express.
spec fn has_plain_rides(network: Network, legs: [Leg]) -> Bool {
  route.rides(network, legs) returns rides
    and (every ride in rides { express.total(network, ride) == 0 })
    and every at in 1..rides.size { rides[at - 1].operator() != rides[at].operator() }
}

proof fn allowed_routes_have_rides(network: Network, journey: Journey, legs: [Leg]) {
  require is_allowed(network, journey, legs)

  claim has_plain_rides(network, legs)

  allowed_routes_can_be_followed(network, journey, legs)
  prove every leg in legs { not leg.left_gates_before }
  if route.rides(network, legs) returns rides {
    prove every ride in rides {
      every traced in ride.legs { legs.has(traced.leg) }
    }

    prove every ride in rides { express.total(network, ride) == 0 } by {
      express.is_free_without_one(network, ride)
    }
  }
}

// The share that `giver` gives for the transfer before the ride at `at`, if there's one.
spec fn share_before(network: Network, rides: [Ride], at: Int, giver: Ride) -> Money {
  if not (0 < at < rides.size) { return 0 }
  transfers.share_due(network, giver.operator(), transfers.between(rides[at - 1], rides[at]))
}

spec fn offer_due(network: Network, rides: [Ride], at: Int) -> Offer {
  ride = rides.get(at) else return Offer { boarding: 0, leaving: 0 }
  Offer {
    boarding: share_before(network, rides, at, ride),
    leaving: share_before(network, rides, at + 1, ride),
  }
}

spec fn ride_costs_at_most(
  network: Network,
  journey: Journey,
  ride: Ride,
  offer: Offer,
  amount: Int,
) -> Bool {
  charged = unpaid(network, journey, ride.legs.flat_map(traced => traced.sections))
  network.find_operator(ride.operator()) is some(operator)
    and ride_fare(operator, journey.rider, charged, offer.total()) is some(fare)
    and fare <= amount
}

// `priced` is the charge for `taken`, on those terms and with the cover that they give.
proof fn ride_fare_is_within_its_charge(
  network: Network,
  journey: Journey,
  ride: Ride,
  taken: Ride,
  terms: Terms,
  cover: Cover,
  offer: Offer,
  priced: Charge,
) {
  require are_alike_rides(network, taken, ride), express.total(network, ride) == 0
  require Terms.of_journey(journey).are_as_good_as(network, terms)
  require every section: Section {
    if cover.has(section) { terms.wallet.covers(network, section) }
  }

  require base_fare.new(network, taken, cover) returns base and priced.base == base
  require priced.operator == taken.operator(),
    priced.discount == min(offer.total(), priced.base.price)
  require adds_up(network, taken, priced), is_riders_price(network, terms.rider, priced)

  claim ride_costs_at_most(network, journey, ride, offer, priced.amount)

  prove every section: Section {
    if cover.has(section) { Wallet.of_journey(journey).covers(network, section) }
  }

  sections = taken.legs.flat_map(traced => traced.sections)
  few = unpaid(network, journey, ride.legs.flat_map(traced => traced.sections))
  same = unpaid(network, journey, sections)
  many = sections.filter(section => not cover.has(section))
  permutation_filter(
    sections,
    ride.legs.flat_map(traced => traced.sections),
    section => not Wallet.of_journey(journey).covers(network, section),
  )
  prove is_permutation(same, few)
  prove few.size == same.size <= many.size
  prove few.sum(section => section.km()) == same.sum(section => section.km())
  prove same.sum(section => section.km()) <= many.sum(section => section.km())
  prove many.sum(section => section.km()) == priced.base.charged_km
  prove every section in few { many.has(section) }
  prove every hop: ShortHop {
    if base_fare.fits(hop, many) { base_fare.fits(hop, few) }
  }

  prove track.checked_length(few) is not none
  if network.find_operator(ride.operator()) is some(operator)
      and track.checked_length(few) is some(km) {
    bands.shorter_is_never_dearer(operator.fares, km, priced.base.charged_km)
    prove tail.base_price(operator, few) is some(least) and least <= priced.base.price
    adult = priced.base.price - priced.discount
    prove priced.amount == charge.price_for(terms.rider, operator, priced.base, 0, adult)
    if tail.base_price(operator, few) is some(least) {
      base = BaseFare { covered_km: 0, charged_km: km, price: least }
      charge.price_for_keeps_order(
        operator,
        Basis { base, offer, rider: journey.rider },
        Basis { base: priced.base, offer, rider: terms.rider },
      )
    }
  }
}

// The rides from `at` on hold the legs from `done` on.
proof fn tail_from_a_ride(
  network: Network,
  journey: Journey,
  legs: [Leg],
  done: Int,
  rides: [Ride],
  at: Int,
  charges: [Charge],
) {
  require 0 <= done <= legs.size, 0 <= at <= rides.size, charges.size == rides.size
  require legs[done..] == rides[at..].flat_map(ride => ride.legs).map(traced => traced.leg)
  require if at == 0 { done == 0 } else { done > 0 and legs[done - 1] == rides[at - 1].last_leg() }
  require every ride in rides {
    route.is_one_ride(network, ride) and route.is_followed(network, ride)
  }

  require every each in 1..rides.size { rides[each - 1].operator() != rides[each].operator() }
  require every each in 0..rides.size {
    ride_costs_at_most(
      network,
      journey,
      rides[each],
      offer_due(network, rides, each),
      charges[each].amount,
    )
  }

  require charges[at..].sum(priced => priced.amount) <= Int.max_value()
  decreases rides.size - at

  claim tail_of(network, journey, legs, done) is some(rest)
    and rest.charged.size == 0
    and rest.later <= charges[at..].sum(priced => priced.amount)
    and if at > 0 {
      rest.leaving == share_before(network, rides, at, rides[at - 1])
    }

  if at < rides.size {
    ride = rides[at]
    end = done + ride.legs.size
    prove rides[at..] == [ride] + rides[at + 1..]
    prove legs[done..]
      == ride.legs.map(traced => traced.leg)
        + rides[at + 1..].flat_map(each => each.legs).map(traced => traced.leg)
    prove end <= legs.size and legs[done..end] == ride.legs.map(traced => traced.leg)
    prove charges[at..].sum(priced => priced.amount)
      == charges[at].amount + charges[at + 1..].sum(priced => priced.amount)
    tail_from_a_ride(network, journey, legs, end, rides, at + 1, charges)
    if tail_of(network, journey, legs, end) is some(after) {
      tail_along_a_ride(network, journey, legs, done, ride, 0, after)
      prove ride_costs_at_most(
        network,
        journey,
        ride,
        offer_due(network, rides, at),
        charges[at].amount,
      )
      prove legs[done] == ride.legs[0].leg
      prove route.follow(network, legs[done]) returns traced and traced == ride.legs[0]
      prove if at > 0 {
        network.line(legs[done - 1].line)?.operator == rides[at - 1].operator()
      }
    }
  }
}

// The ride's legs start after `done` of the route's, and `after` is what's left at its end.
proof fn tail_along_a_ride(
  network: Network,
  journey: Journey,
  legs: [Leg],
  done: Int,
  ride: Ride,
  at: Int,
  after: Tail,
) {
  require route.is_one_ride(network, ride), route.is_followed(network, ride)
  require 0 <= at < ride.legs.size, 0 <= done, done + ride.legs.size <= legs.size
  require legs[done..done + ride.legs.size] == ride.legs.map(traced => traced.leg)
  require tail_of(network, journey, legs, done + ride.legs.size) == after
  decreases ride.legs.size - at

  spec charged = unpaid(network, journey, ride.legs[at..].flat_map(traced => traced.sections))

  claim on_boarding(network, journey, ride.legs[at], tail_of(network, journey, legs, done + at + 1))
    == Tail { ..after, charged: charged + after.charged }

  prove ride.legs[at..] == [ride.legs[at]] + ride.legs[at + 1..]
  prove charged
    == unpaid(network, journey, ride.legs[at].sections)
      + unpaid(network, journey, ride.legs[at + 1..].flat_map(traced => traced.sections))
  if at + 1 < ride.legs.size {
    tail_along_a_ride(network, journey, legs, done, ride, at + 1, after)
    prove tail_of(network, journey, legs, done + at + 1) == on_boarding(
      network,
      journey,
      ride.legs[at + 1],
      tail_of(network, journey, legs, done + at + 2),
    )
  }
}
