// The terms and lemmas that show that no route costs less than the forecast for its start.
part of forecast

// The hope is no higher than the whole route's fare.
pub spec fn is_hope_for(planner: Planner, hope: Hope, whole: [Leg]) -> Bool {
  if fare_of(planner.atlas.network, planner.journey, whole) is some(fare) {
    hope.score.fare is some(least) and least <= fare
  }
}

pub spec fn has_hope_for(planner: Planner, hopes: [Hope], start: [Leg], whole: [Leg]) -> Bool {
  any hope in hopes {
    hope.start.get(start.size) == whole.get(start.size) and is_hope_for(planner, hope, whole)
  }
}

spec fn is_on_a_line(planner: Planner, stop: Stop) -> Bool {
  if stop.line is some(name) { planner.atlas.network.line(name) is not none }
}

// The planner builds the route, which takes this leg from the stop.
spec fn takes(planner: Planner, stop: Stop, leg: Leg, whole: [Leg]) -> Bool {
  planner.builds(whole) and planner.is_stop_of(stop, whole) and whole.get(stop.legs) == leg
}

// One of the remainders bounds what's left of the route after `done` of its legs.
spec fn bounds_rest(planner: Planner, remainders: [Remainder], whole: [Leg], done: Int) -> Bool {
  network = planner.atlas.network
  has_bound(
    remainders,
    specials_after(network, whole, done),
    tail_of(network, planner.journey, whole, done),
  )
}

// The planner builds the route, which has come to all of `visited` when it reaches the stop.
spec fn goes_through(planner: Planner, visited: [Str], stop: Stop, whole: [Leg]) -> Bool {
  opaque
  planner.builds(whole) and planner.is_stop_of(stop, whole) and every station in visited {
    has_visited(planner.atlas.network, planner.journey, whole[..stop.legs], station)
  }
}

spec fn foresees(planner: Planner, visited: [Str], stop: Stop, remainders: [Remainder]) -> Bool {
  every whole: List<Leg> {
    if goes_through(planner, visited, stop, whole) {
      bounds_rest(planner, remainders, whole, stop.legs)
    }
  }
}

// A route through a stop ends there, or goes on by one of the legs that the forecast tries.
proof fn goes_on(planner: Planner, visited: [Str], stop: Stop, whole: [Leg]) {
  require goes_through(planner, visited, stop, whole)

  claim planner.builds(whole) and planner.is_stop_of(stop, whole)
  claim if stop.legs == whole.size {
    planner.can_end_at(stop.station)
  } else {
    leg = whole[stop.legs]
    planner.offers_at(stop, visited, leg) and goes_through(planner, visited, stop.after(leg), whole)
  }

  if stop.legs < whole.size { prove planner.offers(whole[..stop.legs], whole[stop.legs]) }
}
