// Works out which track a rider's passes have already paid for.
import ./network { Network }
import ./track { Section, Stretch }
import ./trip { Leg, Pass, PassLeg, Trip }

// All that a rider's passes cover on the day and the lines of a trip.
pub type Cover { stretches: List<Stretch> }

pub fn Cover.new(network: Network, trip: Trip) -> Cover {
  claim succeeds == has_usable_passes(network, trip)
  claim if succeeds {
    every section: Section {
      result.has(section)
        == (is_on_valid_pass(network, trip, section)
          and not is_unridden(network, trip.route, section.stretch.line))
    }
  }

  Cover.along(network, legs_that_count(network, trip))
}

fn Cover.along(network: Network, legs: [PassLeg]) -> Cover {
  Cover { stretches: legs.map(leg => track.find_stretch(network, leg.line, leg.from, leg.to)) }
}

// Leaves out the passes that aren't valid that day and the lines that aren't ridden, since their
// stations may have closed. A leg on an unknown line stays, to be refused: it may be a misspelling,
// and ignoring it could overcharge.
pub fn legs_that_count(network: Network, trip: Trip) -> List<PassLeg> {
  claim identical(result, trip.passes.flat_map(pass => counted_legs(network, trip, pass)))

  ridden = Set.of(trip.route.map(leg => leg.line))
  prove every line: Text {
    ridden.has(line) == any leg in trip.route { leg.line == line }
  }

  trip.passes.flat_map(pass => {
    if not (pass.first_day <= trip.date <= pass.last_day) { return List<PassLeg>() }
    pass.route.filter(leg => ridden.has(leg.line) or network.line(leg.line) is none)
  })
}

pub fn Cover.has(self, section: Section) -> Bool {
  @stretches.any(stretch => stretch.includes(section.stretch))
}

pub spec fn counted_legs(network: Network, trip: Trip, pass: Pass) -> [PassLeg] {
  if trip.date < pass.first_day or pass.last_day < trip.date { return [] }
  pass.route.filter(leg => not is_unridden(network, trip.route, leg.line))
}

// The network has this line, and no leg of the route is on it.
pub spec fn is_unridden(network: Network, route: [Leg], line: Str) -> Bool {
  network.line(line) is not none and every leg in route { leg.line != line }
}

// The passes that are valid on the day are for track that the network has, except on unridden
// lines.
pub spec fn has_usable_passes(network: Network, trip: Trip) -> Bool {
  opaque
  every pass in trip.passes {
    trip.date < pass.first_day or pass.last_day < trip.date or every leg in pass.route {
      is_unridden(network, trip.route, leg.line)
        or track.between(network, leg.line, leg.from, leg.to) is not none
    }
  }
}

pub spec fn is_on_valid_pass(network: Network, trip: Trip, section: Section) -> Bool {
  opaque
  any pass in trip.passes {
    pass.first_day <= trip.date <= pass.last_day
      and any leg in pass.route { is_between_its_stations(network, leg, section.stretch) }
  }
}

spec fn is_between_its_stations(network: Network, leg: PassLeg, ridden: Stretch) -> Bool {
  leg.line == ridden.line
    and network.line(leg.line) is some(line)
    and line.stations.get(leg.from) is some(from)
    and line.stations.get(leg.to) is some(to)
    and ((from <= ridden.start and ridden.end <= to) or (to <= ridden.start and ridden.end <= from))
}
