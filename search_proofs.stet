// The terms and lemmas that carry the claims on each route that's seen up to `cheapest`.
part of fares

// All that the search holds comes from allowed routes.
spec fn Search.is_sound(self, network: Network, journey: Journey) -> Bool {
  (every line, leg in @ridden { leg.line == line and may_ride(network, journey, line) })
    and if @best is some(best) {
      is_allowed(network, journey, best.route) and has_its_trips_quote(network, journey, best)
    }
}

spec fn Search.has_seen(self, network: Network, journey: Journey, legs: [Leg]) -> Bool {
  (every leg in legs { @ridden.has(leg.line) })
    and if fare_by(network, journey, legs) is some(fare) {
      @best is some(best) and best.quote.total <= fare
    }
}

spec fn Search.builds_on(self, network: Network, journey: Journey, earlier: Search) -> Bool {
  (if earlier.is_sound(network, journey) { @is_sound(network, journey) })
    and (every line, _ in earlier.ridden { @ridden.has(line) })
    and if earlier.best is some(then) { @best is some(now) and now.quote.total <= then.quote.total }
}

proof fn one_trip_checks_the_passes(network: Network, journey: Journey, ridden: Map<Text, Leg>) {
  require every line: Text { ridden.has(line) == may_ride(network, journey, line) }
  require every line, leg in ridden { leg.line == line }

  claim passes.has_usable_passes(network, journey.by_way_of(ridden.values()))
    == has_usable_passes(network, journey)

  prove every line: Text {
    ridden.has(line) == any leg in ridden.values() { leg.line == line }
  }
}
