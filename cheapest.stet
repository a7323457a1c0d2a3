// Finds a journey's cheapest route. A fare isn't a sum over legs, and a further ride can even lower
// it by earning a discount, so each route is priced whole, as a trip.
part of fares

import ./src/atlas { Atlas }
import ./src/planner { Planner }

pub data PricedRoute { route: List<Leg>, quote: Quote }

pub fn cheapest(network: Network, journey: Journey) -> PricedRoute fails JourneyRefusal {
  atlas = Atlas.new(network)
  if atlas.lines_at(journey.from).is_empty() { fail :unknown_station(journey.from) }
  if atlas.lines_at(journey.to).is_empty() { fail :unknown_station(journey.to) }
  if network.connects(journey.from, journey.to) { fail :no_train_needed(journey.from, journey.to) }

  var search = Search {}
  search.explore(Planner.new(atlas, journey), [])

  // The passes have to be as sound as for one trip on all the lines that the rider could take.
  _ = Cover.new(network, journey.by_way_of(search.ridden.values())) catch reason {
    fail :faulty_pass(reason)
  }

  search.best else fail :no_route(journey.from, journey.to, journey.max_changes)
}

// What's known from the allowed routes that have been seen so far.
type Search {
  best: PricedRoute? = none,
  ridden: Map<Text, Leg> = Map(),  // One of their legs on each line that any of them rides.
}

// Considers each route that adds one or more legs to `start`.
fn Search.explore(edit self, planner: Planner, start: [Leg]) {
  proved require planner.begins(start)
  decreases max(planner.journey.max_changes + 1 - start.size, 0)

  claim terminates

  for leg in planner.next_legs(start) {
    legs = start + [leg]
    if planner.arrives(leg) { @consider(planner.atlas.network, planner.journey, legs) }

    // allow(deep-input): a route has at most six legs.
    @explore(planner, legs)
  }
}

fn Search.consider(edit self, network: Network, journey: Journey, legs: [Leg]) {
  for leg in legs { @ridden[leg.line] = leg }

  // A route that has no price is passed over. If that's for a faulty pass, `cheapest` refuses it.
  quoted = price(network, journey.by_way_of(legs)) catch _ { return }
  found = PricedRoute { route: legs, quote: quoted }
  if @best is some(best) and not found.beats(best) { return }
  @best = found
}

fn PricedRoute.beats(self, other: PricedRoute) -> Bool {
  if @quote.total != other.quote.total { return @quote.total < other.quote.total }
  if @route.size != other.route.size { return @route.size < other.route.size }
  if @meters() != other.meters() { return @meters() < other.meters() }
  @names() < other.names()
}

// Each ride's distance fits in a Km, but their sum may not.
fn PricedRoute.meters(self) -> i128 {
  @quote.charges.sum(priced => i128((priced.base.covered_km + priced.base.charged_km).units))
}

fn PricedRoute.names(self) -> List<(Text, Text, Text)> {
  @route.map(leg => (leg.line, leg.from, leg.to))
}
