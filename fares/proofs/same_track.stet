// Proves that a route's fare doesn't depend on where it changes trains along its lines.
part of fares

// The two routes take no express, and make the same rides over the same track.
spec fn are_alike(network: Network, one: [Leg], other: [Leg]) -> Bool {
  opaque
  (every leg in one { leg.express is none })
    and (every leg in other { leg.express is none })
    and (every line: Text { rides_line(one, line) == rides_line(other, line) })
    and every section: Section {
      route.outline(network, one, section) == route.outline(network, other, section)
    }
}

pub proof fn alike_routes_cost_the_same(
  network: Network,
  journey: Journey,
  one: [Leg],
  other: [Leg],
) {
  require are_alike(network, one, other), route.can_be_followed(network, other)

  spec this = journey.by_way_of(one)
  spec that = journey.by_way_of(other)

  claim if price(network, this) returns _ { not (price(network, that) fails) }
  claim if price(network, this) returns first and price(network, that) returns second {
    first.total == second.total
  }

  wallet = Wallet.of_journey(journey)
  lines = one.map(leg => leg.line)
  same_lines = other.map(leg => leg.line)
  prove every line: Text { lines.has(line) == same_lines.has(line) } by {
    prove rides_line(one, line) == rides_line(other, line)
  }

  prove every pass in journey.passes {
    identical(
      passes.counted_legs(network, journey.date, lines, pass),
      passes.counted_legs(network, journey.date, same_lines, pass),
    )
  } by {
    filter_same(
      pass.route,
      leg => not passes.is_other_line(network, lines, leg.line),
      leg => not passes.is_other_line(network, same_lines, leg.line),
    )
  }

  prove identical(
    passes.legs_that_count(network, wallet, lines),
    passes.legs_that_count(network, wallet, same_lines),
  )
  if route.rides(network, one) returns these
      and route.rides(network, other) returns those
      and Cover.of_trip(network, this) returns cover {
    alike_routes_have_alike_rides(network, one, other, these, those)
    alike_rides_cost_the_same(network, these, those, journey.rider, cover)
  }
}

spec fn are_alike_rides(network: Network, one: Ride, other: Ride) -> Bool {
  one.operator() == other.operator()
    and one.from() == other.from()
    and one.to() == other.to()
    and is_permutation(
      one.legs.flat_map(traced => traced.sections),
      other.legs.flat_map(traced => traced.sections),
    )
    and express.total(network, one) == express.total(network, other)
}

proof fn alike_routes_have_alike_rides(
  network: Network,
  one: [Leg],
  other: [Leg],
  these: [Ride],
  those: [Ride],
) {
  require are_alike(network, one, other)
  require route.are_rides_of(network, these, one), route.are_rides_of(network, those, other)

  claim these.size == those.size
    and every at, ride in these { are_alike_rides(network, ride, those[at]) }

  prove every section: Section {
    these.map(ride => ride.outline(section)) == those.map(ride => ride.outline(section))
  } by {
    route.rides_match_the_outline(network, these, one, section)

    // The other route has the same outline.
    route.rides_match_the_outline(network, those, other, section)
  }

  // Any section's outline has the rides' operators and ends.
  some_section = Section {
    stretch: track.Stretch { line: "", start: 0, end: 0 },
    stations: ("", ""),
  }

  prove these.map(ride => ride.outline(some_section))
    == those.map(ride => ride.outline(some_section))
  prove every ride in these {
    every traced in ride.legs { one.has(traced.leg) }
  }

  prove every ride in those {
    every traced in ride.legs { other.has(traced.leg) }
  }

  prove every at in 0..these.size { are_alike_rides(network, these[at], those[at]) } by {
    prove every section: Section { these[at].outline(section) == those[at].outline(section) }

    express.is_free_without_one(network, these[at])
    express.is_free_without_one(network, those[at])
  }
}

proof fn alike_rides_cost_the_same(
  network: Network,
  these: [Ride],
  those: [Ride],
  rider: Rider,
  cover: Cover,
) {
  require these.size == those.size
  require every at, ride in these { are_alike_rides(network, ride, those[at]) }

  claim if quote_for(network, these, rider, cover) returns _ {
    not (quote_for(network, those, rider, cover) fails)
  }

  claim if quote_for(network, these, rider, cover) returns first
      and quote_for(network, those, rider, cover) returns second {
    first.total == second.total
  }

  if charges_for(network, these, rider, cover) returns first {
    prove every at in 0..those.size { can_be_charged_at(network, those, cover, at) } by {
      base_fare.ignores_order(network, these[at], those[at], cover)
      alike_rides_get_one_offer(network, these, those, at)
    }

    if charges_for(network, those, rider, cover) returns second {
      prove every at in 0..those.size { first[at].amount == second[at].amount } by {
        base_fare.ignores_order(network, these[at], those[at], cover)
        alike_rides_get_one_offer(network, these, those, at)
      }

      prove first.sum(priced => priced.amount) == second.sum(priced => priced.amount)
    }
  }
}

proof fn alike_rides_get_one_offer(network: Network, these: [Ride], those: [Ride], at: Size) {
  require at < these.size, these.size == those.size
  require every each, ride in these { are_alike_rides(network, ride, those[each]) }

  claim if transfers.offer(network, these, at) returns first
      and transfers.offer(network, those, at) returns second {
    first == second
  }
}
