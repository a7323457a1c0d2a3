// Compares the search with a plain model, which lists every allowed route, prices each with the
// model of fares and sorts them. It calls nothing of the library's.
import fares { Charge, Definition, Journey, JourneyRefusal, Leg, Network, Refusal, Trip }
import random
import ./helpers { must_get }
import ./made_up
import ./price_model { charges_of, moves }

fn can_walk(city: Definition, one: Text, other: Text) -> Bool {
  one == other or city.interchanges.any(group => group.has(one) and group.has(other))
}

// The stations that a rider comes to, in order.
fn visits(city: Definition, start: Text, route: [Leg]) -> List<Text> {
  var found: List<Text> = [start]
  for leg in route {
    if found.last() != leg.from { found.push(leg.from) }
    for (_, next) in moves(must_get(city.lines, leg.line), leg.from, leg.to) { found.push(next) }
  }

  found
}

fn allowed_routes(city: Definition, journey: Journey, start: [Leg]) -> List<List<Leg>> {
  visited = visits(city, journey.from, start)
  if Set.of(visited).size < visited.size { return [] }

  here = visited[visited.size - 1]
  var found = List<List<Leg>>()
  if here == journey.to or (can_walk(city, here, journey.to) and not visited.has(journey.to)) {
    found.push(start)
  }

  if start.size > journey.max_changes { return found }
  for line, track in city.lines {
    for from in track.stations.keys().filter(station => can_walk(city, here, station)) {
      for to in track.stations.keys().filter(station => station != from) {
        found.append(allowed_routes(city, journey, start + [Leg { line, from, to }]))
      }
    }
  }

  found
}

fn pass_fault(city: Definition, journey: Journey, routes: [List<Leg>]) -> Refusal? {
  valid = journey.passes.filter(pass => pass.first_day.through(pass.last_day).has(journey.date))
  for part in valid.flat_map(pass => pass.route) {
    line = city.lines.get(part.line) else return :unknown_line(part.line)
    if not routes.any(route => route.any(leg => leg.line == part.line)) { continue }
    if not line.stations.has(part.from) { return :not_on_line(part.from, part.line) }
    if not line.stations.has(part.to) { return :not_on_line(part.to, part.line) }
    if part.from == part.to { return :goes_nowhere(part.from, part.line) }
  }

  none
}

fn meters_of(city: Definition, route: [Leg]) -> Int {
  route.sum(leg => {
    stations = must_get(city.lines, leg.line).stations
    (must_get(stations, leg.to).units - must_get(stations, leg.from).units).abs()
  })
}

fn names_of(route: [Leg]) -> List<Text> { route.flat_map(leg => [leg.line, leg.from, leg.to]) }

type Answer = found(List<Leg>, List<Charge>) | refused(JourneyRefusal)

fn expected(city: Definition, journey: Journey) -> Answer {
  Journey { date, rider, from, to, max_changes, passes } = journey
  for end in [from, to] {
    if city.lines.all((_, line) => not line.stations.has(end)) {
      return :refused(:unknown_station(end))
    }
  }

  if can_walk(city, from, to) { return :refused(:no_train_needed(from, to)) }

  routes = allowed_routes(city, journey, [])
  if pass_fault(city, journey, routes) is some(reason) { return :refused(:faulty_pass(reason)) }

  var priced = List<(List<Leg>, List<Charge>)>()
  for route in routes {
    charges = charges_of(city, Trip { date, rider, route, passes }) catch _ { continue }
    priced.push((route, charges))
  }

  priced.sort_by(
    ((route, charges)) => (
      charges.sum(charge => charge.amount),
      route.size,
      charges.sum(charge => charge.base.covered_km.units + charge.base.charged_km.units),
      names_of(route),
    )
  )
  if priced.first() is some(best) { return :found(best.0, best.1) }

  first = routes.min_by(route => (route.size, meters_of(city, route), names_of(route)))
    else return :refused(:no_route(from, to, max_changes))
  _ = charges_of(city, Trip { date, rider, route: first, passes }) catch reason {
    return :refused(:no_price(from, to, reason))
  }

  panic("no route had a price")
}

fn answer(network: Network, journey: Journey) -> Answer {
  best = fares.cheapest(network, journey) catch reason { return :refused(reason) }
  :found(best.route, best.quote.charges)
}

fn Answer.kind(self) -> Text {
  match self {
    :found(route, _) => "{min(route.size, 4)} legs"
    :refused(:unknown_station(_)) => "unknown station"
    :refused(:no_train_needed(_, _)) => "no train"
    :refused(:faulty_pass(_)) => "faulty pass"
    :refused(:no_route(_, _, _)) => "no route"
    :refused(:no_price(_, _, _)) => "no price"
  }
}

test "the search agrees with the model" {
  set_time_limit(120s)
  var kinds = Map<Text, Int>()
  for seed in 0..400 {
    var rng = random.new(u64(seed))
    is_dense = seed % 10 == 0
    city = if is_dense { made_up.city(edit rng) } else { made_up.sparse_city(edit rng) }
    network = Network.new(city)
    for _ in 0..10 {
      var journey = made_up.journey_in(edit rng, city, if is_dense { 2 } else { 5 })
      for edit pass in journey.passes {
        if rng.chance(0.1) { pass.route[0].to = "a" }
        if rng.chance(0.02) { pass.route[0].line = "closed" }
      }

      due = expected(city, journey)
      expect answer(network, journey) == due
      kinds.increment(due.kind())
    }
  }

  expect kinds.size == 9 and kinds.all((_, count) => count >= 10)
}

test "the search breaks ties as the model does, where lines share track" {
  set_time_limit(120s)
  for seed in 0..60 {
    var rng = random.new(u64(seed))
    city = made_up.tied_city(edit rng)
    network = Network.new(city)
    for _ in 0..5 {
      journey = Journey { ..made_up.journey_in(edit rng, city), max_changes: 2 }
      expect answer(network, journey) == expected(city, journey)
    }
  }
}
