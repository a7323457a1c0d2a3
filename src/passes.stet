// Works out which track a rider's passes have already paid for.
import time { Date }
import ./journey { Journey }
import ./network { Network }
import ./track { Section, Stretch }
import ./trip { Leg, Pass, PassLeg, Trip }

// The passes that a rider holds, valid or not, and the day of travel.
pub data Wallet { date: Date, passes: [Pass] }

pub fn Wallet.of_trip(trip: Trip) -> Wallet {
  claim result.date == trip.date and result.passes == trip.passes

  Wallet { date: trip.date, passes: trip.passes }
}

pub fn Wallet.of_journey(journey: Journey) -> Wallet {
  claim result.date == journey.date and result.passes == journey.passes

  Wallet { date: journey.date, passes: journey.passes }
}

// All that a wallet's valid passes cover on some of the network's lines.
pub type Cover { stretches: List<Stretch> }

pub fn Cover.new(network: Network, wallet: Wallet, lines: [Text]) -> Cover {
  claim succeeds == wallet.is_usable_on(network, lines)
  claim if succeeds {
    every section: Section {
      result.has(section) == (wallet.covers(network, section) and lines.has(section.stretch.line))
    }
  }

  Cover.along(network, legs_that_count(network, wallet, lines))
}

// The cover on the lines that a trip rides.
pub fn Cover.of_trip(network: Network, trip: Trip) -> Cover {
  claim succeeds == has_usable_passes(network, trip)
  claim if succeeds {
    every section: Section {
      result.has(section)
        == (Wallet.of_trip(trip).covers(network, section)
          and not is_unridden(network, trip.route, section.stretch.line))
    }
  }

  Cover.new(network, Wallet.of_trip(trip), trip.route.map(leg => leg.line))
}

fn Cover.along(network: Network, legs: [PassLeg]) -> Cover {
  Cover { stretches: legs.map(leg => track.find_stretch(network, leg.line, leg.from, leg.to)) }
}

// Leaves out the passes that aren't valid that day and the network's other lines, since their
// stations may have closed. A leg on an unknown line stays, to be refused: it may be a misspelling,
// and ignoring it could overcharge.
pub fn legs_that_count(network: Network, wallet: Wallet, lines: [Text]) -> List<PassLeg> {
  claim identical(
    result,
    wallet.passes.flat_map(pass => counted_legs(network, wallet.date, lines, pass)),
  )

  wanted = Set.of(lines)
  wallet.passes.flat_map(pass => {
    if not (pass.first_day <= wallet.date <= pass.last_day) { return List<PassLeg>() }
    pass.route.filter(leg => wanted.has(leg.line) or network.line(leg.line) is none)
  })
}

pub fn Cover.has(self, section: Section) -> Bool {
  @stretches.any(stretch => stretch.includes(section.stretch))
}

pub spec fn Cover.includes(self, other: Cover) -> Bool {
  every section: Section { @has(section) or not other.has(section) }
}

pub spec fn counted_legs(network: Network, date: Date, lines: [Text], pass: Pass) -> [PassLeg] {
  if date < pass.first_day or pass.last_day < date { return [] }
  pass.route.filter(leg => not is_other_line(network, lines, leg.line))
}

// The network has this line, and it isn't one of `lines`.
pub spec fn is_other_line(network: Network, lines: [Text], line: Str) -> Bool {
  network.line(line) is not none and not lines.has(line)
}

// The network has this line, and no leg of the route is on it.
pub spec fn is_unridden(network: Network, route: [Leg], line: Str) -> Bool {
  network.line(line) is not none and every leg in route { leg.line != line }
}

pub spec fn has_usable_passes(network: Network, trip: Trip) -> Bool {
  opaque
  Wallet.of_trip(trip).is_usable_on(network, trip.route.map(leg => leg.line))
}

// The valid passes are for track that the network has, except on its other lines.
pub spec fn Wallet.is_usable_on(self, network: Network, lines: [Text]) -> Bool {
  every pass in @passes {
    @date < pass.first_day or pass.last_day < @date or every leg in pass.route {
      is_other_line(network, lines, leg.line)
        or track.between(network, leg.line, leg.from, leg.to) is not none
    }
  }
}

// The section is on a pass that's valid that day.
pub spec fn Wallet.covers(self, network: Network, section: Section) -> Bool {
  opaque
  any pass in @passes {
    pass.first_day <= @date <= pass.last_day
      and any leg in pass.route { is_between_its_stations(network, leg, section.stretch) }
  }
}

spec fn is_between_its_stations(network: Network, leg: PassLeg, ridden: Stretch) -> Bool {
  leg.line == ridden.line
    and network.line(leg.line) is some(line)
    and line.stations.get(leg.from) is some(from)
    and line.stations.get(leg.to) is some(to)
    and ((from <= ridden.start and ridden.end <= to) or (to <= ridden.start and ridden.end <= from))
}
