// Follows a route over the network, and joins its legs into rides.
import ./network { Network }
import ./track { Section }
import ./trip { Leg, Refusal }

// A leg, with what the network says about it.
pub data TracedLeg { leg: Leg, operator: Text, sections: List<Section> }

// Consecutive travel with one operator, without leaving the gates. It pays one base fare.
pub data Ride { legs: List<TracedLeg> } where legs.size > 0

pub fn Ride.operator(self) -> Str { @legs[0].operator }
pub fn Ride.from(self) -> Str { @legs[0].leg.from }
pub fn Ride.to(self) -> Str { @legs[@legs.size - 1].leg.to }
pub fn Ride.sections(self) -> List<Section> { @legs.flat_map(traced => traced.sections) }

pub fn rides(network: Network, route: [Leg]) -> List<Ride> {
  claim if succeeds { result.size == fares_started(network, route) }

  if route.is_empty() { fail Refusal.empty_route }

  var joined = List<Ride>()
  for at, leg in route {
    // The legs so far have started as many rides as they may.
    invariant joined.size == fares_started(network, route[..at])
    invariant if at > 0 {
      joined.last() is some(ride) and ride.operator() == operator_of(network, route[at - 1])
    }

    traced = follow(network, leg)
    if at > 0 and not network.connects(route[at - 1].to, leg.from) {
      fail Refusal.no_connection(route[at - 1].to, leg.from)
    }

    add_leg(edit joined, traced)
  }

  joined
}

// How many minimum fares a route may start: one at the outset, and one more each time that the
// rider leaves the gates or changes to another operator.
pub spec fn fares_started(network: Network, route: [Leg]) -> Int {
  if route.size <= 1 { return route.size }
  previous = route[route.size - 2]
  last = route[route.size - 1]
  is_new = last.left_gates_before or operator_of(network, last) != operator_of(network, previous)
  fares_started(network, route[..route.size - 1]) + if is_new { 1 } else { 0 }
}

spec fn operator_of(network: Network, leg: Leg) -> Text? { network.line(leg.line)?.operator }

fn follow(network: Network, leg: Leg) -> TracedLeg {
  claim if succeeds {
    result.leg == leg and result.operator == operator_of(network, leg)
  }

  stretch = track.find_stretch(network, leg.line, leg.from, leg.to)
  operator = track.find_line(network, leg.line).operator
  TracedLeg { leg, operator, sections: track.sections(network, stretch) }
}

fn add_leg(edit joined: List<Ride>, take next: TracedLeg) {
  if edit joined.last() is some(ride) and ride.continues_with(next) {
    ride.legs.push(next)
  } else {
    joined.push(Ride { legs: [next] })
  }
}

fn Ride.continues_with(self, next: TracedLeg) -> Bool {
  next.operator == @operator() and not next.leg.left_gates_before
}
