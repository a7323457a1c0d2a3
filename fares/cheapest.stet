// Finds a journey's cheapest route. A fare isn't a sum over legs, and a further ride can even lower
// it by earning a discount, so a route is priced whole, as a trip. A forecast says which ways to
// start are worth trying first, and which can't win.
part of fares

import ../src/search/atlas { Atlas }
import ../src/search/forecast { has_hope_for, hopes_after }
import ../src/search/planner { Planner, begins_with_one_more, builds_the_allowed_routes }
import ../src/search/rank { Rank, Score, is_no_dearer }

pub data PricedRoute { route: List<Leg>, quote: Quote }

pub fn cheapest(network: Network, journey: Journey) -> PricedRoute fails JourneyRefusal {
  claim never panics except ["deep recursion"]
  claim terminates

  claim if succeeds {
    is_allowed(network, journey, result.route) and has_its_trips_quote(network, journey, result)
  }

  claim if succeeds {
    every legs: List<Leg> {
      if is_allowed(network, journey, legs)
          and price(network, journey.by_way_of(legs)) returns other {
        result.quote.total <= other.total
      }
    }
  }

  claim if fails :no_route(_, _, _) {
    every legs: List<Leg> { not is_allowed(network, journey, legs) }
  }

  claim if fails :no_price(_, _, reason) {
    (any legs: List<Leg> { is_refused_for(network, journey, legs, reason) })
      and every legs: List<Leg> {
        not (is_allowed(network, journey, legs)
          and price(network, journey.by_way_of(legs)) returns _)
      }
  }

  claim (succeeds or fails :no_route(_, _, _) or fails :no_price(_, _, _))
    == (needs_a_train(network, journey) and has_usable_passes(network, journey))

  // These two are for the proofs that compare two journeys.
  claim if succeeds {
    never_reboards(result.route) and has_tried(network, journey, result.route)
  }

  claim if succeeds or fails :no_price(_, _, _) {
    every legs: List<Leg> {
      if is_allowed(network, journey, legs) and never_reboards(legs) {
        is_no_cheaper(network, journey, legs, if succeeds { result.quote.total } else { none })
      }
    }
  }

  atlas = Atlas.new(network)
  if atlas.lines_at(journey.from).is_empty() { fail :unknown_station(journey.from) }
  if atlas.lines_at(journey.to).is_empty() { fail :unknown_station(journey.to) }
  if network.connects(journey.from, journey.to) { fail :no_train_needed(journey.from, journey.to) }

  prove network.stops_at(atlas.lines_at(journey.from)[0], journey.from)
  prove network.stops_at(atlas.lines_at(journey.to)[0], journey.to)
  routes = Planner.new(atlas, journey)
  cover = cover_for(routes) catch reason { fail :faulty_pass(reason) }
  search = Search.through(routes, cover)
  best = search.best else fail :no_route(journey.from, journey.to, journey.max_changes)
  match best.outcome {
    :quoted(quoted) => PricedRoute { route: best.rank.route, quote: quoted }
    :refused(reason) => fail :no_price(journey.from, journey.to, reason)
  }
}

// What's known from the allowed routes that have been seen so far.
type Search { best: Candidate? = none }

fn Search.through(planner: Planner, cover: Cover) -> Search {
  spec network = planner.atlas.network
  spec journey = planner.journey

  proved require journey.from != journey.to, has_all_cover(network, journey, cover)

  claim result.is_sound(network, journey)
  claim every legs: List<Leg> {
    if is_allowed(network, journey, legs) and never_reboards(legs) {
      result.has_seen(network, journey, legs)
    }
  } by {
    builds_the_allowed_routes(planner, legs)
  }

  claim every legs: List<Leg> {
    if is_allowed(network, journey, legs) { result.covers(network, journey, legs) }
  } by {
    built_routes_stand_for_all(result, planner, legs)
  }

  var search = Search {}
  search.explore(planner, cover, [])
  search
}

// Considers each route that adds one or more legs to `start`, unless it can't win.
fn Search.explore(edit self, planner: Planner, cover: Cover, start: [Leg]) {
  spec network = planner.atlas.network
  spec journey = planner.journey

  proved require journey.from != journey.to, planner.begins(start)
  proved require has_all_cover(network, journey, cover)
  decreases max(planner.journey.max_changes + 1 - start.size, 0)

  claim terminates
  claim @builds_on(network, journey, old self)
  claim every whole: List<Leg> {
    if planner.builds_after(start, whole) { @has_seen(network, journey, whole) }
  }

  var hopes = hopes_after(planner, cover, start)
  hopes.sort_with((one, other) => one.beats(other))

  for at, hope in hopes {
    // The best route so far is an allowed one, and never gets dearer.
    invariant @builds_on(network, journey, old self)
    invariant every whole: List<Leg> {
      if planner.builds_after(start, whole) and has_hope_for(planner, hopes[..at], start, whole) {
        @has_seen(network, journey, whole)
      }
    }

    legs = hope.start
    prove planner.adds_a_leg(start, legs)
    proof begins_with_one_more(planner, start, legs[start.size])
    proof builds_the_allowed_routes(planner, legs)
    if @best is some(best) and not hope.could_beat(best.rank) {
      prove every whole: List<Leg> {
        if planner.builds(whole) and forecast.is_hope_for(planner, hope, whole) {
          @has_seen(network, journey, whole)
        }
      }

      continue
    }

    if planner.arrives(legs[start.size]) { @consider(planner, legs) }

    // allow(deep-input): a route has at most six legs.
    @explore(planner, cover, legs)
  }
}

fn Search.consider(edit self, planner: Planner, legs: [Leg]) {
  spec network = planner.atlas.network
  spec journey = planner.journey

  proved require is_allowed(network, journey, legs), never_reboards(legs)

  claim @builds_on(network, journey, old self) and @has_seen(network, journey, legs)

  outcome = outcome_by(planner.atlas.network, planner.journey, legs)
  score = Score { fare: outcome.fare(), legs: legs.size, meters: planner.meters_of(legs) }
  rank = Rank { route: legs, score }
  if @best is some(best) and not rank.beats(best.rank) { return }
  @best = Candidate { rank, outcome }
}

// An allowed route, and what it gets as a trip.
data Candidate { rank: Rank, outcome: Outcome }

type Outcome = quoted(Quote) | refused(Refusal)

fn outcome_by(network: Network, journey: Journey, legs: [Leg]) -> Outcome {
  :quoted(price(network, journey.by_way_of(legs))) catch reason { :refused(reason) }
}

fn Outcome.fare(self) -> Money? {
  if self is :quoted(quoted) { quoted.total } else { none }
}
