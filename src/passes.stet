// Works out which track a rider's passes have already paid for.
import ./network { Network }
import ./track { Section, Stretch }
import ./trip { Leg, PassLeg, Trip }

// All that a rider's passes cover on the day of a trip.
pub type Cover { stretches: List<Stretch> }

// A pass that isn't valid that day isn't looked at, since its stations may have closed.
pub fn Cover.new(network: Network, trip: Trip) -> Cover {
  claim succeeds == has_usable_passes(network, trip)
  claim if succeeds {
    every section: Section {
      result.has(section) == is_on_valid_pass(network, trip, section)
    }
  }

  valid = trip.passes.filter(pass => pass.first_day <= trip.date <= pass.last_day)
  legs = valid.flat_map(pass => pass.route)
  Cover { stretches: legs.map(leg => track.find_stretch(network, leg.line, leg.from, leg.to)) }
}

pub fn Cover.has(self, section: Section) -> Bool {
  @stretches.any(stretch => stretch.includes(section.stretch))
}

// The network has this line, and no leg of the route is on it.
pub spec fn is_unridden(network: Network, route: [Leg], line: Str) -> Bool {
  network.line(line) is not none and every leg in route { leg.line != line }
}

// The passes that are valid on the day are for track that the network has, except on unridden
// lines.
pub spec fn has_usable_passes(network: Network, trip: Trip) -> Bool {
  opaque
  every pass in trip.passes {
    trip.date < pass.first_day or pass.last_day < trip.date or every leg in pass.route {
      is_unridden(network, trip.route, leg.line)
        or track.between(network, leg.line, leg.from, leg.to) is not none
    }
  }
}

pub spec fn is_on_valid_pass(network: Network, trip: Trip, section: Section) -> Bool {
  opaque
  any pass in trip.passes {
    pass.first_day <= trip.date <= pass.last_day
      and any leg in pass.route { is_between_its_stations(network, leg, section.stretch) }
  }
}

spec fn is_between_its_stations(network: Network, leg: PassLeg, ridden: Stretch) -> Bool {
  leg.line == ridden.line
    and network.line(leg.line) is some(line)
    and line.stations.get(leg.from) is some(from)
    and line.stations.get(leg.to) is some(to)
    and ((from <= ridden.start and ridden.end <= to) or (to <= ridden.start and ridden.end <= from))
}
