// Describes a route's rides without saying where it changes trains, so that a proof can compare two
// routes over the same track.
part of route

// `times` is how often the ride goes over the one section that the outline is for.
pub spec data RideOutline { operator: Text?, from: Text, to: Text, times: Int }

pub spec fn Ride.outline(self, section: Section) -> RideOutline {
  RideOutline {
    operator: @legs[0].operator,
    from: @legs[0].leg.from,
    to: @last_leg().to,
    times: @legs.flat_map(traced => traced.sections).count_of(section),
  }
}

pub spec fn outline(network: Network, route: [Leg], section: Section) -> [RideOutline] {
  leg = route.last() else return []
  outline_after(network, outline(network, route[..route.size - 1], section), leg, section)
}

pub spec fn outline_after(
  network: Network,
  before: [RideOutline],
  leg: Leg,
  section: Section,
) -> [RideOutline] {
  operator = operator_of(network, leg)
  times = times_over(network, leg, section)
  if before.last() is some(ride) and ride.operator == operator and not leg.left_gates_before {
    before[..before.size - 1] + [RideOutline { ..ride, to: leg.to, times: ride.times + times }]
  } else {
    before + [RideOutline { operator, from: leg.from, to: leg.to, times }]
  }
}

spec fn times_over(network: Network, leg: Leg, section: Section) -> Int {
  opaque
  stretch = track.between(network, leg.line, leg.from, leg.to) else return 0
  if track.is_section_of(network, section, stretch) { 1 } else { 0 }
}

pub proof fn rides_match_the_outline(
  network: Network,
  rides: [Ride],
  route: [Leg],
  section: Section,
) {
  require are_rides_of(network, rides, route)
  decreases rides.size

  claim outline(network, route, section) == rides.map(ride => ride.outline(section))

  if rides.last() is some(ride) {
    earlier = rides[..rides.size - 1]
    before = earlier.flat_map(each => each.legs).map(traced => traced.leg)
    prove route == before + ride.legs.map(traced => traced.leg)
    rides_match_the_outline(network, earlier, before, section)
    one_more_ride(network, before, ride, section)
  }
}

proof fn one_more_ride(network: Network, before: [Leg], ride: Ride, section: Section) {
  require is_one_ride(network, ride)
  require if outline(network, before, section).last() is some(previous) {
    previous.operator != ride.legs[0].operator or ride.legs[0].leg.left_gates_before
  }

  decreases ride.legs.size

  claim outline(network, before + ride.legs.map(traced => traced.leg), section)
    == outline(network, before, section) + [ride.outline(section)]

  last = ride.legs[ride.legs.size - 1]
  earlier = ride.legs[..ride.legs.size - 1]
  one_more_leg(network, before + earlier.map(traced => traced.leg), last.leg, section)
  prove before + ride.legs.map(traced => traced.leg)
    == before + earlier.map(traced => traced.leg) + [last.leg]
  if track.between(network, last.leg.line, last.leg.from, last.leg.to) is some(stretch) {
    track.sections_come_once(network, last.sections, stretch, section)
  }

  if earlier.size > 0 {
    one_more_ride(network, before, Ride { legs: earlier }, section)
  }
}

pub proof fn one_more_leg(network: Network, before: [Leg], leg: Leg, section: Section) {
  claim outline(network, before + [leg], section)
    == outline_after(network, outline(network, before, section), leg, section)
}

// The second leg goes on along the first one's line, from where that ends and in the same
// direction.
pub spec fn goes_straight_on(network: Network, first: Leg, second: Leg) -> Bool {
  second.line == first.line
    and second.from == first.to
    and not second.left_gates_before
    and network.line(first.line) is some(line)
    and line.stations.get(first.from) is some(start)
    and line.stations.get(first.to) is some(middle)
    and line.stations.get(second.to) is some(end)
    and (start < middle < end or end < middle < start)
}

pub proof fn joining_legs_keeps_the_outline(
  network: Network,
  before: [Leg],
  first: Leg,
  second: Leg,
  section: Section,
) {
  require goes_straight_on(network, first, second)

  spec joined = Leg { ..first, to: second.to }

  claim outline(network, before + [first] + [second], section)
    == outline(network, before + [joined], section)

  prove times_over(network, joined, section)
    == times_over(network, first, section) + times_over(network, second, section)
  one_more_leg(network, before, first, section)
}
