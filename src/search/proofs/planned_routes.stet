// Proves that a planner builds exactly the allowed routes that never get back on the same line.
part of planner

// `next_legs` has this leg after `start`.
pub spec fn Planner.offers(self, start: [Leg], leg: Leg) -> Bool {
  start.size <= @journey.max_changes
    and place_after(@journey, start) != @journey.to
    and may_follow(@atlas.network, @journey, start, leg)
    and not reboards(start, leg)
    and (leg.to == @journey.to or not comes_to(@atlas.network, leg, @journey.to))
    and @near[@journey.max_changes - start.size].has(leg.to)
}

pub spec fn Planner.adds_a_leg(self, start: [Leg], legs: [Leg]) -> Bool {
  legs.size == start.size + 1
    and legs == start + [legs[start.size]]
    and @offers(start, legs[start.size])
}

// `legs_at` has this leg.
pub spec fn Planner.offers_at(self, stop: Stop, visited: [Str], leg: Leg) -> Bool {
  network = @atlas.network
  stop.legs <= @journey.max_changes
    and stop.station != @journey.to
    and is_plain(network, leg)
    and network.connects(stop.station, leg.from)
    and (every station in visited {
      if comes_to(network, leg, station) { station == stop.station and station == leg.from }
    })
    and not (stop.line == leg.line and stop.station == leg.from)
    and (leg.to == @journey.to or not comes_to(network, leg, @journey.to))
    and @near[@journey.max_changes - stop.legs].has(leg.to)
}

// The route is at this stop after some of its legs, or all.
pub spec fn Planner.is_stop_of(self, stop: Stop, route: [Leg]) -> Bool {
  stop.legs <= route.size
    and if stop.legs == 0 {
      stop.station == @journey.from and stop.line is none
    } else {
      stop.station == route[stop.legs - 1].to and stop.line == route[stop.legs - 1].line
    }
}

pub spec fn Planner.begins(self, route: [Leg]) -> Bool {
  every at, leg in route { @offers(route[..at], leg) }
}

pub spec fn Planner.builds(self, route: [Leg]) -> Bool {
  route.size > 0 and @begins(route) and @arrives(route[route.size - 1])
}

// It builds the whole route, by adding one or more legs to `start`.
pub spec fn Planner.builds_after(self, start: [Leg], whole: [Leg]) -> Bool {
  @builds(whole) and whole.size > start.size and whole[..start.size] == start
}

pub proof fn begins_with_one_more(planner: Planner, start: [Leg], leg: Leg) {
  require planner.begins(start), planner.offers(start, leg)

  claim planner.begins(start + [leg])
  claim every whole: List<Leg> {
    if planner.builds_after(start, whole) and whole[start.size] == leg {
      whole == start + [leg] or planner.builds_after(start + [leg], whole)
    }
  }
}

pub proof fn builds_the_allowed_routes(planner: Planner, route: [Leg]) {
  spec network = planner.atlas.network
  spec journey = planner.journey

  require journey.from != journey.to

  claim if planner.builds(route) {
    is_allowed(network, journey, route) and never_reboards(route)
  } by {
    prove every at in 0..route.size - 1 { not comes_to(network, route[at], journey.to) } by {
      prove planner.offers(route[..at + 1], route[at + 1])
    }
  }

  claim if is_allowed(network, journey, route) and never_reboards(route) {
    planner.builds(route)
  } by {
    prove every at in 0..route.size { planner.offers(route[..at], route[at]) } by {
      stays_near(planner, route, at, journey.max_changes - at)
      if at > 0 { only_ends_at_the_goal(network, journey, route, at - 1) }
    }
  }
}

proof fn only_ends_at_the_goal(network: Network, journey: Journey, route: [Leg], at: Int) {
  require is_allowed(network, journey, route), 0 <= at < route.size

  claim if route[at].to == journey.to or comes_to(network, route[at], journey.to) {
    at == route.size - 1 and route[at].to == journey.to
  }
}

proof fn stays_near(planner: Planner, route: [Leg], at: Int, legs_left: Int) {
  require is_allowed(planner.atlas.network, planner.journey, route), 0 <= at < route.size
  require route.size - 1 - at <= legs_left <= planner.journey.max_changes
  decreases legs_left

  claim planner.near[legs_left].has(route[at].to)

  if legs_left > 0 {
    network = planner.atlas.network
    next = min(at + 1, route.size - 1)
    stays_near(planner, route, next, legs_left - 1)
    prove may_follow(network, planner.journey, route[..next], route[next])
  }
}
