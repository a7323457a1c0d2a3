// Says which routes a journey allows. Only claims use this, and the search shares none of it.
import ../../journey { Journey }
import ../../network { Network }
import ../../track
import ../../trip { Leg }

pub spec fn is_allowed(network: Network, journey: Journey, route: [Leg]) -> Bool {
  opaque
  end = place_after(journey, route)
  1 <= route.size <= journey.max_changes + 1
    and may_begin(network, journey, route)
    and network.connects(end, journey.to)
    and (end == journey.to or not has_visited(network, journey, route, journey.to))
}

pub spec fn may_begin(network: Network, journey: Journey, route: [Leg]) -> Bool {
  every at, leg in route { may_follow(network, journey, route[..at], leg) }
}

// The leg is a plain one on the network's track, and connects with the legs before it. It comes to
// no station that they did, except to board where they left the rider.
pub spec fn may_follow(network: Network, journey: Journey, before: [Leg], leg: Leg) -> Bool {
  here = place_after(journey, before)
  is_plain(network, leg) and network.connects(here, leg.from) and every station: Text {
    if comes_to(network, leg, station) and has_visited(network, journey, before, station) {
      station == here and station == leg.from
    }
  }
}

pub spec fn is_plain(network: Network, leg: Leg) -> Bool {
  track.between(network, leg.line, leg.from, leg.to) is not none
    and leg.express is none
    and not leg.left_gates_before
}

pub spec fn place_after(journey: Journey, route: [Leg]) -> Text {
  if route.size == 0 { journey.from } else { route[route.size - 1].to }
}

pub spec fn has_visited(network: Network, journey: Journey, route: [Leg], station: Text) -> Bool {
  station == journey.from or any leg in route { comes_to(network, leg, station) }
}

// The station is at either end of the leg, or on the way.
pub spec fn comes_to(network: Network, leg: Leg, station: Text) -> Bool {
  network.line(leg.line) is some(line)
    and line.stations.get(leg.from) is some(from)
    and line.stations.get(leg.to) is some(to)
    and line.stations.get(station) is some(km)
    and (from <= km <= to or to <= km <= from)
}

// The leg gets back on the line that the rider has just got off, at the same station.
pub spec fn reboards(before: [Leg], leg: Leg) -> Bool {
  before.last() is some(last) and last.line == leg.line and last.to == leg.from
}

pub spec fn never_reboards(route: [Leg]) -> Bool {
  every at, leg in route { not reboards(route[..at], leg) }
}

pub spec fn may_ride(network: Network, journey: Journey, line: Text) -> Bool {
  opaque
  any legs: List<Leg> {
    is_allowed(network, journey, legs) and rides_line(legs, line)
  }
}

pub spec fn rides_line(legs: [Leg], line: Text) -> Bool {
  any leg in legs { leg.line == line }
}
