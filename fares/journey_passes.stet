// Checks a journey's passes, and finds what they cover.
part of fares

// The passes have to be as sound as for one trip on all the lines that the rider could take.
fn cover_for(planner: Planner) -> Cover fails Refusal {
  spec network = planner.atlas.network
  spec journey = planner.journey

  proved require journey.from != journey.to

  claim succeeds == has_usable_passes(network, journey)
  claim if succeeds { has_all_cover(network, journey, result) }

  // Finding those lines means going through every route, so it's only done for a faulty leg.
  named = planner.journey.passes.flat_map(pass => pass.route)
  along_passes = named.map(leg => Leg { line: leg.line, from: leg.from, to: leg.to })
  prove every pass in journey.passes {
    every leg in pass.route {
      named.has(leg) and not passes.is_unridden(network, along_passes, leg.line)
    }
  }

  Cover.new(planner.atlas.network, planner.journey.by_way_of(along_passes)) catch _ {
    var ridden = Map<Text, Leg>()
    note_lines(edit ridden, planner, [])
    proof built_routes_ride_every_line(planner, ridden)
    proof one_trip_checks_the_passes(network, journey, ridden)
    Cover.new(planner.atlas.network, planner.journey.by_way_of(ridden.values()))
  }
}

// Keeps a leg on each line of the routes that add one or more legs to `start`.
fn note_lines(edit ridden: Map<Text, Leg>, planner: Planner, start: [Leg]) {
  spec network = planner.atlas.network
  spec journey = planner.journey

  proved require journey.from != journey.to, planner.begins(start)
  decreases max(planner.journey.max_changes + 1 - start.size, 0)

  claim terminates
  claim if are_ridden(network, journey, old ridden) { are_ridden(network, journey, ridden) }
  claim every line, _ in old ridden { ridden.has(line) }
  claim every whole: List<Leg> {
    if planner.builds_after(start, whole) { has_lines_of(ridden, whole) }
  }

  next = planner.next_legs(start)
  for at, leg in next {
    invariant if are_ridden(network, journey, old ridden) { are_ridden(network, journey, ridden) }
    invariant every whole: List<Leg> {
      if planner.builds_after(start, whole) and next[..at].has(whole[start.size]) {
        has_lines_of(ridden, whole)
      }
    }

    spec earlier = ridden
    legs = start + [leg]
    proof begins_with_one_more(planner, start, leg)
    proof builds_the_allowed_routes(planner, legs)
    if planner.arrives(leg) {
      prove every taken in legs {
        rides_line(legs, taken.line) and may_ride(network, journey, taken.line)
      }

      for taken in legs { ridden[taken.line] = taken }
      prove has_lines_of(ridden, legs)
    }

    prove every line, _ in earlier { ridden.has(line) }

    // allow(deep-input): a route has at most six legs.
    note_lines(edit ridden, planner, legs)
    prove every whole: List<Leg> {
      if planner.builds_after(start, whole) and whole[start.size] == leg {
        has_lines_of(ridden, whole)
      }
    }
  }
}

spec fn are_ridden(network: Network, journey: Journey, ridden: Map<Text, Leg>) -> Bool {
  every line, leg in ridden { leg.line == line and may_ride(network, journey, line) }
}

spec fn has_lines_of(ridden: Map<Text, Leg>, legs: [Leg]) -> Bool {
  every leg in legs { ridden.has(leg.line) }
}

proof fn built_routes_ride_every_line(planner: Planner, ridden: Map<Text, Leg>) {
  spec network = planner.atlas.network
  spec journey = planner.journey

  require journey.from != journey.to
  require every legs: List<Leg> {
    if planner.builds_after([], legs) { has_lines_of(ridden, legs) }
  }

  claim every line: Text {
    if may_ride(network, journey, line) { ridden.has(line) }
  }

  prove every legs: List<Leg> {
    if is_allowed(network, journey, legs) { has_lines_of(ridden, legs) }
  } by {
    direct = stayed_aboard(legs)
    staying_aboard_is_allowed(network, journey, legs)
    builds_the_allowed_routes(planner, direct)
    prove every leg in legs { rides_line(legs, leg.line) and rides_line(direct, leg.line) }
  }
}

proof fn one_trip_checks_the_passes(network: Network, journey: Journey, ridden: Map<Text, Leg>) {
  require every line: Text { ridden.has(line) == may_ride(network, journey, line) }
  require every line, leg in ridden { leg.line == line }

  claim passes.has_usable_passes(network, journey.by_way_of(ridden.values()))
    == has_usable_passes(network, journey)
}
