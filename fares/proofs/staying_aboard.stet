// Proves that the search loses nothing by leaving out the routes that get off a line and back on:
// for each, there's an allowed route that stays aboard, on the same lines and at the same fare.
part of fares

import ../../src/search/promises/allowed { comes_to, has_visited, may_begin, may_follow, reboards }

// The route, with each leg that gets back on a line joined to the one before it.
spec fn stayed_aboard(legs: [Leg]) -> [Leg] {
  claim result.size <= legs.size

  leg = legs.last() else return []
  before = stayed_aboard(legs[..legs.size - 1])
  if not reboards(before, leg) { return before + [leg] }
  before[..before.size - 1] + [Leg { ..before[before.size - 1], to: leg.to }]
}

proof fn staying_aboard_is_allowed(network: Network, journey: Journey, legs: [Leg]) {
  require is_allowed(network, journey, legs)

  spec direct = stayed_aboard(legs)

  claim is_allowed(network, journey, direct) and never_reboards(direct)
  claim are_alike(network, legs, direct) and route.can_be_followed(network, direct)

  staying_aboard_keeps_pace(network, journey, legs)
  allowed_routes_can_be_followed(network, journey, legs)
}

proof fn allowed_routes_can_be_followed(network: Network, journey: Journey, legs: [Leg]) {
  require is_allowed(network, journey, legs)

  claim route.can_be_followed(network, legs) and every leg in legs { leg.express is none }
}

// `direct` is a way to begin the journey that has gone where `legs` has, without reboarding.
spec fn keeps_pace(network: Network, journey: Journey, direct: [Leg], legs: [Leg]) -> Bool {
  opaque
  may_begin(network, journey, direct)
    and never_reboards(direct)
    and direct.last()?.to == legs.last()?.to
    and (every line: Text { rides_line(direct, line) == rides_line(legs, line) })
    and (every station: Text {
      has_visited(network, journey, direct, station) == has_visited(network, journey, legs, station)
    })
    and every section: Section {
      route.outline(network, direct, section) == route.outline(network, legs, section)
    }
}

proof fn staying_aboard_keeps_pace(network: Network, journey: Journey, legs: [Leg]) {
  require may_begin(network, journey, legs)
  decreases legs.size

  claim keeps_pace(network, journey, stayed_aboard(legs), legs)

  if legs.last() is some(leg) {
    before = legs[..legs.size - 1]
    direct = stayed_aboard(before)
    prove legs == before + [leg]
    adding_a_leg(network, journey, before, leg)
    staying_aboard_keeps_pace(network, journey, before)
    prove may_follow(network, journey, direct, leg)
    adding_a_leg(network, journey, direct, leg)
    if reboards(direct, leg) {
      prove direct == direct[..direct.size - 1] + [direct[direct.size - 1]]
      joining_legs_keeps_pace(
        network,
        journey,
        direct[..direct.size - 1],
        direct[direct.size - 1],
        leg,
      )
    }
  }
}

proof fn joining_legs_keeps_pace(
  network: Network,
  journey: Journey,
  before: [Leg],
  first: Leg,
  second: Leg,
) {
  require may_begin(network, journey, before + [first]), never_reboards(before + [first])
  require may_follow(network, journey, before + [first], second), reboards(before + [first], second)

  spec joined = Leg { ..first, to: second.to }

  claim keeps_pace(network, journey, before + [joined], before + [first] + [second])

  adding_a_leg(network, journey, before, first)

  // Turning back would come to one of these two stations again.
  prove comes_to(network, first, first.from)
    and comes_to(network, second, second.to)
    and not comes_to(network, second, first.from)
    and not comes_to(network, first, second.to)
  prove route.goes_straight_on(network, first, second)

  prove may_follow(network, journey, before, joined)
  prove every section: Section {
    route.outline(network, before + [joined], section)
      == route.outline(network, before + [first] + [second], section)
  } by {
    route.joining_legs_keeps_the_outline(network, before, first, second, section)
  }
}

proof fn adding_a_leg(network: Network, journey: Journey, before: [Leg], leg: Leg) {
  spec legs = before + [leg]

  claim may_begin(network, journey, legs)
    == (may_begin(network, journey, before) and may_follow(network, journey, before, leg))
  claim never_reboards(legs) == (never_reboards(before) and not reboards(before, leg))
  claim every line: Text {
    rides_line(legs, line) == (rides_line(before, line) or leg.line == line)
  }

  claim every station: Text {
    has_visited(network, journey, legs, station)
      == (has_visited(network, journey, before, station) or comes_to(network, leg, station))
  }

  claim every section: Section {
    route.outline(network, legs, section)
      == route.outline_after(network, route.outline(network, before, section), leg, section)
  }
}
