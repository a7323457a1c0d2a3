// The terms and lemmas that show that no route costs less than the forecast for its start.
part of forecast

// The hope is no higher than the whole route's fare.
pub spec fn is_hope_for(planner: Planner, hope: Hope, whole: [Leg]) -> Bool {
  if fare_of(planner.atlas.network, planner.journey, whole) is some(fare) {
    hope.score.fare is some(least) and least <= fare
  }
}

pub spec fn has_hope_for(planner: Planner, hopes: [Hope], start: [Leg], whole: [Leg]) -> Bool {
  any hope in hopes {
    hope.start.get(start.size) == whole.get(start.size) and is_hope_for(planner, hope, whole)
  }
}

spec fn is_on_a_line(planner: Planner, stop: Stop) -> Bool {
  if stop.line is some(name) { planner.atlas.network.line(name) is not none }
}

// The planner builds the route, which takes this leg from the stop.
spec fn takes(planner: Planner, stop: Stop, leg: Leg, whole: [Leg]) -> Bool {
  planner.is_stop_of(stop, whole) and has_leg_at(planner, whole, stop.legs, leg)
}

spec fn has_leg_at(planner: Planner, whole: [Leg], at: Int, leg: Leg) -> Bool {
  planner.builds(whole) and whole.get(at) == leg
}

// One of the remainders bounds what's left of the route after `done` of its legs.
spec fn bounds_rest(planner: Planner, remainders: [Remainder], whole: [Leg], done: Int) -> Bool {
  network = planner.atlas.network
  has_bound(
    remainders,
    specials_after(network, whole, done),
    tail_of(network, planner.journey, whole, done),
  )
}

// The same, for a rider who has just boarded `traced`, which is the route's leg at `at`.
spec fn bounds_rest_aboard(
  planner: Planner,
  remainders: [Remainder],
  traced: TracedLeg,
  whole: [Leg],
  at: Int,
) -> Bool {
  network = planner.atlas.network
  after = tail_of(network, planner.journey, whole, at + 1)
  network.find_operator(traced.operator) is some(operator)
    and has_bound(
      remainders,
      operator.short_hops,
      tail.on_boarding(network, planner.journey, traced, after),
    )
}

// The planner builds the route, which has come to all of `visited` when it reaches the stop.
spec fn goes_through(planner: Planner, visited: [Str], stop: Stop, whole: [Leg]) -> Bool {
  opaque
  planner.builds(whole) and planner.is_stop_of(stop, whole) and every station in visited {
    has_visited(planner.atlas.network, planner.journey, whole[..stop.legs], station)
  }
}

spec fn foresees(planner: Planner, visited: [Str], stop: Stop, remainders: [Remainder]) -> Bool {
  every whole: List<Leg> {
    if goes_through(planner, visited, stop, whole) {
      bounds_rest(planner, remainders, whole, stop.legs)
    }
  }
}

// A route through a stop ends there, or goes on by one of the legs that the forecast tries.
proof fn goes_on(planner: Planner, visited: [Str], stop: Stop, whole: [Leg]) {
  require goes_through(planner, visited, stop, whole)

  claim planner.builds(whole) and planner.is_stop_of(stop, whole)
  claim if stop.legs == whole.size {
    planner.can_end_at(stop.station)
  } else {
    leg = whole[stop.legs]
    planner.offers_at(stop, visited, leg) and goes_through(planner, visited, stop.after(leg), whole)
  }

  if stop.legs < whole.size { prove planner.offers(whole[..stop.legs], whole[stop.legs]) }
}

// On a route that the planner builds, the search's cover takes off just what the passes do.
proof fn cover_leaves_the_unpaid(
  planner: Planner,
  cover: Cover,
  traced: TracedLeg,
  whole: [Leg],
  at: Int,
) {
  spec network = planner.atlas.network
  spec journey = planner.journey

  require journey.from != journey.to, has_all_cover(network, journey, cover)
  require route.is_traced(network, traced), has_leg_at(planner, whole, at, traced.leg)

  claim traced.sections.filter(section => not cover.has(section))
    == tail.unpaid(network, journey, traced.sections)

  builds_the_allowed_routes(planner, whole)
  prove may_ride(network, journey, whole[at].line)
}
