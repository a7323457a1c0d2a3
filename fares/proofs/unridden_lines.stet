// Proves that a pass's legs on the network's other lines change nothing about a trip.
part of fares

// The trip gets the same quote, or the same refusal, with those legs struck from its passes.
pub proof fn unridden_lines_change_nothing(network: Network, trip: Trip, struck: List<Pass>) {
  require struck.size == trip.passes.size
  require every at, pass in trip.passes {
    struck[at].first_day == pass.first_day
      and struck[at].last_day == pass.last_day
      and struck[at].route
        == pass.route.filter(leg => not passes.is_unridden(network, trip.route, leg.line))
  }

  spec plainer = Trip { ..trip, passes: struck }

  claim if price(network, trip) returns quoted {
    price(network, plainer) returns same and identical(same, quoted)
  }

  claim if price(network, trip) fails refusal { price(network, plainer) fails refusal }

  lines = trip.route.map(leg => leg.line)
  prove every at, pass in trip.passes {
    identical(
      passes.counted_legs(network, trip.date, lines, pass),
      passes.counted_legs(network, trip.date, lines, struck[at]),
    )
  }

  prove identical(
    passes.legs_that_count(network, Wallet.of_trip(trip), lines),
    passes.legs_that_count(network, Wallet.of_trip(plainer), lines),
  )
}
