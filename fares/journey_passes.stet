// Checks a journey's passes, and finds what they cover.
part of fares

// A valid pass may not have a faulty leg on any line that the rider could take.
fn cover_for(planner: Planner) -> Cover fails Refusal {
  spec network = planner.atlas.network
  spec journey = planner.journey

  proved require journey.from != journey.to

  claim succeeds == has_usable_passes(network, journey)
  claim if succeeds { has_all_cover(network, journey, result) }

  wallet = Wallet.of_journey(planner.journey)
  pass_legs = wallet.passes.flat_map(pass => pass.route)
  named = pass_legs.map(leg => leg.line)
  prove every pass in journey.passes {
    every leg in pass.route { pass_legs.has(leg) and named.has(leg.line) }
  }

  // Finding the lines that the rider could take means going through every route. That's only needed
  // if a leg is faulty, so first try all the lines that the passes name.
  Cover.new(planner.atlas.network, wallet, named) catch _ {
    var ridden = Set<Text>()
    note_lines(edit ridden, planner, [])
    proof built_routes_ride_every_line(planner, ridden)
    proof ridden_lines_check_the_passes(network, journey, ridden.keys())
    Cover.new(planner.atlas.network, wallet, ridden.keys())
  }
}

// Adds the lines of the routes that add one or more legs to `start`.
fn note_lines(edit ridden: Set<Text>, planner: Planner, start: [Leg]) {
  spec network = planner.atlas.network
  spec journey = planner.journey

  proved require journey.from != journey.to, planner.begins(start)
  decreases max(planner.journey.max_changes + 1 - start.size, 0)

  claim terminates
  claim if are_ridden(network, journey, old ridden) { are_ridden(network, journey, ridden) }
  claim every line in old ridden { ridden.has(line) }
  claim every whole: List<Leg> {
    if planner.builds_after(start, whole) { has_lines_of(ridden, whole) }
  }

  next = planner.next_legs(start)
  for at, leg in next {
    invariant if are_ridden(network, journey, old ridden) { are_ridden(network, journey, ridden) }
    invariant every whole: List<Leg> {
      if planner.builds_after(start, whole) and next[..at].has(whole[start.size]) {
        has_lines_of(ridden, whole)
      }
    }

    spec earlier = ridden
    legs = start + [leg]
    proof begins_with_one_more(planner, start, leg)
    proof builds_the_allowed_routes(planner, legs)
    if planner.arrives(leg) {
      for taken in legs { ridden.add(taken.line) }
      prove has_lines_of(ridden, legs)
    }

    prove every line in earlier { ridden.has(line) }

    // allow(deep-input): a route has at most six legs.
    note_lines(edit ridden, planner, legs)
    prove every whole: List<Leg> {
      if planner.builds_after(start, whole) and whole[start.size] == leg {
        has_lines_of(ridden, whole)
      }
    }
  }
}

spec fn are_ridden(network: Network, journey: Journey, ridden: Set<Text>) -> Bool {
  every line in ridden { may_ride(network, journey, line) }
}

spec fn has_lines_of(ridden: Set<Text>, legs: [Leg]) -> Bool {
  every leg in legs { ridden.has(leg.line) }
}

proof fn built_routes_ride_every_line(planner: Planner, ridden: Set<Text>) {
  spec network = planner.atlas.network
  spec journey = planner.journey

  require journey.from != journey.to
  require every legs: List<Leg> {
    if planner.builds_after([], legs) { has_lines_of(ridden, legs) }
  }

  claim every line: Text {
    if may_ride(network, journey, line) { ridden.has(line) }
  }

  prove every legs: List<Leg> {
    if is_allowed(network, journey, legs) { has_lines_of(ridden, legs) }
  } by {
    direct = stayed_aboard(legs)
    staying_aboard_is_allowed(network, journey, legs)
    builds_the_allowed_routes(planner, direct)
    prove every leg in legs { rides_line(legs, leg.line) and rides_line(direct, leg.line) }
  }
}

proof fn ridden_lines_check_the_passes(network: Network, journey: Journey, ridden: [Text]) {
  require every line: Text { ridden.has(line) == may_ride(network, journey, line) }

  claim Wallet.of_journey(journey).is_usable_on(network, ridden)
    == has_usable_passes(network, journey)
}
