// Says how well a route could rank, given how it starts. It tries every way to finish, but doesn't
// mind if one comes twice to a station that the start hasn't. So the ways that reach the same stop
// share all that follows it, and the time doesn't grow with the number of routes.
import ./passes { Cover }
import ./planner { Planner, Stop }
import ./rank { Rank }
import ./remainder { Remainder, keep_best }
import ./route
import ./stint { Stint }
import ./transfers { Transfer }
import ./trip { Leg }

// Has a rank for each leg that could follow `start` and lead to the journey's end. Its route is
// `start` and that leg, and no route that begins so can beat it.
pub fn hopes_after(planner: Planner, cover: Cover, start: [Leg]) -> List<Rank> {
  var forecast = Forecast { planner, cover, visited: planner.visited(start), known: Map() }
  var hopes = List<Rank>()
  for leg in planner.legs_at(planner.stop_after(start), forecast.visited) {
    if forecast.hope(start + [leg]) is some(hope) { hopes.push(hope) }
  }

  hopes
}

type Forecast {
  planner: read Planner,
  cover: read Cover,
  visited: List<Str>,
  known: Map<Stop, List<Remainder>>,
}

fn Forecast.hope(edit self, legs: [Leg]) -> Rank? {
  var remainders = @remainders_at(@planner.stop_after(legs))
  for at, leg in reverse legs {
    remainders = @before(@planner.stop_after(legs[..at]), leg, remainders)
  }

  best =
    try remainders.min_by(each => (each.later is none, each.later else 0, each.legs, each.meters))
  Rank { fare: best.later, legs: best.legs, meters: best.meters, route: legs }
}

fn Forecast.remainders_at(edit self, stop: Stop) -> List<Remainder> {
  if @known.get(stop) is some(found) { return found }

  var kept = if @planner.can_end_at(stop.station) { remainder.at_the_end(stop.legs) } else { [] }
  for leg in @planner.legs_at(stop, @visited) {
    // allow(deep-input): a route has at most six legs.
    after = @remainders_at(Stop { station: leg.to, line: leg.line, legs: stop.legs + 1 })
    for found in @before(stop, leg, after) { keep_best(edit kept, found) }
  }

  @known[stop] = kept
  kept
}

// What remains at a stop for a rider who takes this leg, and then has one of `after` left.
fn Forecast.before(self, stop: Stop, leg: Leg, after: [Remainder]) -> List<Remainder> {
  if after.is_empty() { return [] }

  network = @planner.atlas.network
  traced = route.follow(network, leg) catch _ { panic("a planned leg is on the network's track") }
  operator = network.operator(traced.operator)
  charged = Stint.of(operator, traced.sections.filter(section => not @cover.has(section)))
  km = @planner.km_of(leg)
  aboard = after.map(each => each.with_leg(charged, km))

  var boarding = 0, leaving = 0
  if stop.line is some(line) {
    previous = network.line(line) else panic("a planned leg is on one of the network's lines")
    if previous.operator == traced.operator { return aboard }
    transfer = Transfer {
      from_operator: previous.operator,
      arrival: stop.station,
      to_operator: traced.operator,
      departure: leg.from,
    }

    boarding = transfers.share(network, traced.operator, transfer)
    leaving = transfers.share(network, previous.operator, transfer)
  }

  aboard.map(each => each.before_ride(operator, @planner.journey.rider, boarding, leaving))
}
