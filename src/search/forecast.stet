// Says how well a route could rank, given how it starts. It tries every way to finish, but doesn't
// mind if one comes twice to a station that the start hasn't. So the ways that reach the same stop
// share all that follows it, and the time doesn't grow with the number of routes.
part proofs/forecast_bounds_tail

import ../network { Network }
import ../passes { Cover, Wallet }
import ../route { TracedLeg }
import ../transfers { Transfer }
import ../trip { Leg }
import ./planner { Planner, Stop, builds_the_allowed_routes }
import ./promises/allowed { has_visited, is_plain, may_ride }
import ./proofs/tail { fare_of, has_all_cover, specials_after, tail_of }
import ./rank { Hope }
import ./remainder { Remainder, has_bound, keep_best }

// Has a hope for each leg that could follow `start` and lead to the journey's end.
pub fn hopes_after(planner: Planner, cover: Cover, start: [Leg]) -> List<Hope> {
  proved require planner.journey.from != planner.journey.to, planner.begins(start)
  proved require has_all_cover(planner.atlas.network, planner.journey, cover)

  claim every hope in result { planner.adds_a_leg(start, hope.start) }
  claim every whole: List<Leg> {
    if planner.builds_after(start, whole) { has_hope_for(planner, result, start, whole) }
  }

  visited = planner.visited(start)
  next = planner.legs_at(planner.stop_after(start), visited)
  var forecast = Forecast { planner, cover, visited, known: Map() }
  var hopes = List<Hope>()
  for at, leg in next {
    invariant every whole: List<Leg> {
      if planner.builds_after(start, whole) and next[..at].has(whole[start.size]) {
        has_hope_for(planner, hopes, start, whole)
      }
    }

    legs = start + [leg]
    prove every whole: List<Leg> {
      if planner.builds_after(start, whole) and whole[start.size] == leg {
        whole[..legs.size] == legs
          and goes_through(planner, visited, planner.stop_after(legs), whole)
      }
    }

    if forecast.hope(legs) is some(hope) { hopes.push(hope) }
  }

  hopes
}

type Forecast {
  planner: read Planner,
  cover: read Cover,
  visited: [Str],  // The stations that the start has come to.
  known: Map<Stop, List<Remainder>>,
}
  claim @planner.journey.from != @planner.journey.to
  claim has_all_cover(@planner.atlas.network, @planner.journey, @cover)
  claim every stop, remainders in @known { foresees(@planner, @visited, stop, remainders) }

// It's none if no route begins with these legs.
fn Forecast.hope(edit self, legs: [Leg]) -> Hope? {
  spec end = (old @planner).stop_after(legs)

  proved require legs.size > 0, every leg in legs { is_plain(@planner.atlas.network, leg) }

  claim if result is some(hope) { hope.start == legs }
  claim every whole: List<Leg> {
    if legs.is_prefix_of(whole) and goes_through(@planner, @visited, end, whole) {
      result is some(hope) and is_hope_for(@planner, hope, whole)
    }
  }

  var remainders = @remainders_at(@planner.stop_after(legs))
  for at, leg in reverse legs {
    invariant every whole: List<Leg> {
      if legs.is_prefix_of(whole) and goes_through(@planner, @visited, end, whole) {
        bounds_rest(@planner, remainders, whole, at)
      }
    }

    remainders = @before(@planner.stop_after(legs[..at]), leg, remainders)
  }

  best = try remainders.min_by(each => each.score().key())
  Hope { start: legs, score: best.score() }
}

fn Forecast.remainders_at(edit self, stop: Stop) -> List<Remainder> {
  proved require is_on_a_line(@planner, stop)
  decreases max(@planner.journey.max_changes + 1 - stop.legs, 0)

  claim terminates
  claim foresees(@planner, @visited, stop, result)

  if @known.get(stop) is some(found) { return found }

  var kept = if @planner.can_end_at(stop.station) { remainder.at_the_end(stop.legs) } else { [] }
  next = @planner.legs_at(stop, @visited)
  prove every whole: List<Leg> {
    if goes_through(@planner, @visited, stop, whole) {
      stop.legs <= whole.size
        and if stop.legs == whole.size {
          bounds_rest(@planner, kept, whole, stop.legs)
        } else {
          next.has(whole[stop.legs])
        }
    }
  } by {
    goes_on(@planner, @visited, stop, whole)
  }

  for at, leg in next {
    invariant every whole: List<Leg> {
      if goes_through(@planner, @visited, stop, whole)
          and stop.legs <= whole.size
          and (stop.legs == whole.size or next[..at].has(whole[stop.legs])) {
        bounds_rest(@planner, kept, whole, stop.legs)
      }
    }

    prove @planner.offers_at(stop, @visited, leg)

    // allow(deep-input): a route has at most six legs.
    after = @remainders_at(stop.after(leg))
    keep_best(edit kept, @before(stop, leg, after))
  }

  @known[stop] = kept
  kept
}

// What remains at a stop for a rider who takes this leg, and then has one of `after` left.
fn Forecast.before(self, stop: Stop, leg: Leg, after: [Remainder]) -> List<Remainder> {
  proved require is_on_a_line(@planner, stop), is_plain(@planner.atlas.network, leg)

  claim every whole: List<Leg> {
    if takes(@planner, stop, leg, whole) and bounds_rest(@planner, after, whole, stop.legs + 1) {
      bounds_rest(@planner, result, whole, stop.legs)
    }
  }

  if after.is_empty() { return [] }

  traced = route.follow(@planner.atlas.network, leg) catch _ {
    panic("a planned leg is on the network's track")
  }

  @before_boarding(stop, leg, @once_aboard(traced, after))
}

// Adds the leg's distance, and the sections of it that no pass covers.
fn Forecast.once_aboard(self, take traced: TracedLeg, after: [Remainder]) -> List<Remainder> {
  proved require route.is_traced(@planner.atlas.network, traced)
  proved require is_plain(@planner.atlas.network, traced.leg)

  claim every whole: List<Leg>, at: Size {
    if has_leg_at(@planner, whole, at, traced.leg) and bounds_rest(@planner, after, whole, at + 1) {
      bounds_rest_aboard(@planner, result, traced, whole, at)
    }
  } by {
    cover_leaves_the_unpaid(@planner, @cover, traced, whole, at)
  }

  operator = @planner.atlas.network.operator(traced.operator)

  // A `filter` would copy each section's names, which slows the search.
  var charged = take traced.sections
  charged.retain(section => not @cover.has(section))
  remainder.with_leg(after, operator, charged, @planner.km_of(traced.leg))
}

// If the leg starts a ride, all of that ride is now known, and so it's priced.
fn Forecast.before_boarding(
  self,
  stop: Stop,
  leg: Leg,
  take aboard: List<Remainder>,
) -> List<Remainder> {
  proved require is_on_a_line(@planner, stop), is_plain(@planner.atlas.network, leg)

  claim if route.follow(@planner.atlas.network, leg) returns traced {
    every whole: List<Leg> {
      if takes(@planner, stop, leg, whole)
          and bounds_rest_aboard(@planner, aboard, traced, whole, stop.legs) {
        bounds_rest(@planner, result, whole, stop.legs)
      }
    }
  }

  network = @planner.atlas.network
  rider = @planner.journey.rider
  operator = network.operator(operator_of(network, leg.line))
  transfer =
    transfer_at(network, stop, leg) else return remainder.before_ride(aboard, operator, rider, 0, 0)
  if transfer.from_operator == transfer.to_operator { return aboard }

  boarding = transfers.share(network, transfer.to_operator, transfer)
  leaving = transfers.share(network, transfer.from_operator, transfer)
  remainder.before_ride(aboard, operator, rider, boarding, leaving)
}

// It's none for a route's first leg.
fn transfer_at(network: Network, stop: Stop, leg: Leg) -> Transfer? {
  proved require is_plain(network, leg)
  proved require if stop.line is some(name) { network.line(name) is not none }

  Transfer {
    from_operator: operator_of(network, try stop.line),
    arrival: stop.station,
    to_operator: operator_of(network, leg.line),
    departure: leg.from,
  }
}

fn operator_of(network: Network, name: Str) -> Str {
  proved require network.line(name) is not none

  claim network.find_operator(result) is not none

  line = network.line(name) else panic("a planned leg is on one of the network's lines")
  line.operator
}
