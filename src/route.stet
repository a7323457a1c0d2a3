// Follows a route over the network, and joins its legs into rides.
part proofs/outline

import ./network { Network }
import ./track { Section }
import ./trip { Leg, Refusal }
import ./units { Km }

// A leg, with what the network says about it.
pub data TracedLeg {
  leg: Leg,
  operator: Text,
  sections: List<Section>,
  is_outbound: Bool,  // It goes away from the start of its line.
}

// Consecutive travel with one operator, without leaving the gates. It pays one base fare.
pub data Ride { legs: List<TracedLeg> } where legs.size > 0

pub fn Ride.operator(self) -> Str { @legs[0].operator }
pub fn Ride.from(self) -> Str { @legs[0].leg.from }
pub fn Ride.to(self) -> Str { @legs[@legs.size - 1].leg.to }
pub fn Ride.sections(self) -> List<Section> { @legs.flat_map(traced => traced.sections) }

pub fn rides(network: Network, route: [Leg]) -> List<Ride> {
  claim succeeds == can_be_followed(network, route)
  claim if succeeds { result.size == fares_started(network, route) }
  claim if succeeds { are_rides_of(network, result, route) }
  claim if succeeds {
    every ride in result { is_followed(network, ride) }
  }

  if route.is_empty() { fail Refusal.empty_route }

  var joined = List<Ride>()
  for at, leg in route {
    // The legs so far have started as many rides as they may.
    invariant joined.size == fares_started(network, route[..at])
    invariant are_rides_of(network, joined, route[..at])
    invariant if at > 0 {
      joined.last() is some(ride) and ride.last_leg() == route[at - 1]
    }

    invariant every ride in joined { is_followed(network, ride) }
    invariant joined.size <= at and every ride in joined { ride.legs.size <= at }
    invariant at == 0 or can_be_followed(network, route[..at])

    traced = follow(network, leg)
    if at > 0 and not network.connects(route[at - 1].to, leg.from) {
      fail Refusal.no_connection(route[at - 1].to, leg.from)
    }

    add_leg(edit joined, traced)

    // Whether it continues a ride or starts one, the leg comes last, and each ride is still whole.
    prove joined.flat_map(ride => ride.legs).map(each => each.leg) == route[..at + 1]
    prove every ride in joined { is_one_ride(network, ride) }
  }

  joined
}

// Each leg is on the network's track, and starts where the rider can change from the one before.
pub spec fn can_be_followed(network: Network, route: [Leg]) -> Bool {
  opaque
  route.size > 0
    and (every leg in route {
      track.between(network, leg.line, leg.from, leg.to) is not none
    })
    and every at in 1..route.size { network.connects(route[at - 1].to, route[at].from) }
}

// The rides hold the route's legs, each once and in order, and break only where a new fare may
// start.
pub spec fn are_rides_of(network: Network, rides: [Ride], route: [Leg]) -> Bool {
  opaque
  rides.flat_map(ride => ride.legs).map(traced => traced.leg) == route
    and (every ride in rides { is_one_ride(network, ride) })
    and every at in 1..rides.size {
      starts_new_fare(network, rides[at - 1].last_leg(), rides[at].legs[0].leg)
    }
}

// Its legs are with one operator, and the rider stays inside the gates between them.
pub spec fn is_one_ride(network: Network, ride: Ride) -> Bool {
  every at, traced in ride.legs {
    is_traced(network, traced)
      and traced.operator == ride.operator()
      and (at == 0 or not traced.leg.left_gates_before)
  }
}

// A leg has its line's operator, and its sections and direction are those of the track from its
// first station to its second.
pub spec fn is_traced(network: Network, traced: TracedLeg) -> Bool {
  leg = traced.leg
  traced.operator == operator_of(network, leg)
    and track.between(network, leg.line, leg.from, leg.to) is some(stretch)
    and track.are_sections_of(network, traced.sections, stretch)
    and traced.is_outbound == (network.line(leg.line)?.stations.get(leg.from) == stretch.start)
}

// Each of the ride's legs is just what `follow` makes of it.
pub spec fn is_followed(network: Network, ride: Ride) -> Bool {
  every traced in ride.legs { follow(network, traced.leg) returns same and same == traced }
}

pub spec fn Ride.last_leg(self) -> Leg { @legs[@legs.size - 1].leg }

spec fn starts_new_fare(network: Network, previous: Leg, next: Leg) -> Bool {
  next.left_gates_before or operator_of(network, next) != operator_of(network, previous)
}

// How many minimum fares a route may start: one at the outset, and one more each time that the
// rider leaves the gates or changes to another operator.
pub spec fn fares_started(network: Network, route: [Leg]) -> Int {
  if route.size <= 1 { return route.size }
  is_new = starts_new_fare(network, route[route.size - 2], route[route.size - 1])
  fares_started(network, route[..route.size - 1]) + if is_new { 1 } else { 0 }
}

spec fn operator_of(network: Network, leg: Leg) -> Text? { network.line(leg.line)?.operator }

pub fn follow(network: Network, leg: Leg) -> TracedLeg {
  claim succeeds == (track.between(network, leg.line, leg.from, leg.to) is not none)
  claim if succeeds { result.leg == leg and is_traced(network, result) }

  stretch = track.find_stretch(network, leg.line, leg.from, leg.to)
  line = track.find_line(network, leg.line)
  TracedLeg {
    leg,
    operator: line.operator,
    sections: track.sections(network, stretch),
    is_outbound: line.stations.get(leg.from) == stretch.start,
  }
}

fn add_leg(edit joined: List<Ride>, take next: TracedLeg) {
  if edit joined.last() is some(ride) and ride.continues_with(next) {
    ride.legs.push(next)
  } else {
    joined.push(Ride { legs: [next] })
  }
}

fn Ride.continues_with(self, next: TracedLeg) -> Bool {
  next.operator == @operator() and not next.leg.left_gates_before
}

// How far apart a leg's two stations are.
pub spec fn distance(network: Network, leg: Leg) -> Km {
  stretch = track.between(network, leg.line, leg.from, leg.to) else return 0
  stretch.end - stretch.start
}

pub proof fn sections_add_up(network: Network, ride: Ride) {
  require is_one_ride(network, ride)

  claim ride.sections().sum(section => section.km())
    == ride.legs.sum(traced => distance(network, traced.leg))

  prove every traced in ride.legs {
    traced.sections.sum(section => section.km()) == distance(network, traced.leg)
  } by {
    leg = traced.leg
    if track.between(network, leg.line, leg.from, leg.to) is some(stretch) {
      track.sections_add_up(network, traced.sections, stretch)
    }
  }

  sum_by_legs(ride.legs)
}

proof fn sum_by_legs(legs: [TracedLeg]) {
  claim legs.flat_map(traced => traced.sections).sum(section => section.km())
    == legs.sum(traced => traced.sections.sum(section => section.km()))
}
