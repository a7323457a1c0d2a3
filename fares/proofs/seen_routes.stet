// The terms and lemmas that carry the claims on each route that's seen up to `cheapest`.
part of fares

// All that the search holds comes from allowed routes.
spec fn Search.is_sound(self, network: Network, journey: Journey) -> Bool {
  if @best is some(best) {
    legs = best.rank.route
    is_allowed(network, journey, legs)
      and never_reboards(legs)
      and has_tried(network, journey, legs)
      and best.rank.score.fare == best.outcome.fare()
      and match best.outcome {
        :quoted(quoted) =>
          has_its_trips_quote(network, journey, PricedRoute { route: legs, quote: quoted })
        :refused(reason) => is_refused_for(network, journey, legs, reason)
      }
  }
}

// The search has priced the route, so a proof needn't allow for that call running out of memory.
spec fn has_tried(network: Network, journey: Journey, legs: [Leg]) -> Bool {
  outcome_by(network, journey, legs) returns _
}

// The route is no cheaper than `best`, either by its price or, if it was skipped, by `fare_of`.
spec fn is_no_cheaper(network: Network, journey: Journey, legs: [Leg], best: Money?) -> Bool {
  (has_tried(network, journey, legs)
      and if price(network, journey.by_way_of(legs)) returns quoted {
        is_no_dearer(best, quoted.total)
      })
    or if fare_of(network, journey, legs) is some(fare) { best is some(least) and least <= fare }
}

spec fn Search.has_seen(self, network: Network, journey: Journey, legs: [Leg]) -> Bool {
  @best is some(best) and is_no_cheaper(network, journey, legs, best.rank.score.fare)
}

// A route that reboards counts as seen once the one that stays aboard has been.
proof fn built_routes_stand_for_all(search: Search, planner: Planner, legs: [Leg]) {
  spec network = planner.atlas.network
  spec journey = planner.journey

  require journey.from != journey.to, is_allowed(network, journey, legs)
  require every built: List<Leg> {
    if planner.builds(built) { search.has_seen(network, journey, built) }
  }

  claim search.covers(network, journey, legs)

  direct = stayed_aboard(legs)
  staying_aboard_is_allowed(network, journey, legs)
  builds_the_allowed_routes(planner, direct)
  alike_routes_cost_the_same(network, journey, legs, direct)
  fare_is_within_the_price(network, journey, direct, journey, legs)
}

spec fn Search.covers(self, network: Network, journey: Journey, legs: [Leg]) -> Bool {
  @best is some(best)
    and if price(network, journey.by_way_of(legs)) returns quoted {
      is_no_dearer(best.rank.score.fare, quoted.total)
    }
}

spec fn Search.builds_on(self, network: Network, journey: Journey, earlier: Search) -> Bool {
  (if earlier.is_sound(network, journey) { @is_sound(network, journey) })
    and if earlier.best is some(then) {
      @best is some(now) and is_no_dearer(now.rank.score.fare, then.rank.score.fare)
    }
}
