// Says what's left to pay from some point of a route that takes no express. Only claims use this.
import ../../bands
import ../../base_fare { BaseFare, fits }
import ../../charge
import ../../definition { Operator, ShortHop }
import ../../journey { Journey }
import ../../network { Network }
import ../../passes { Cover, Wallet }
import ../../route { TracedLeg }
import ../../track { Section }
import ../../transfers { Transfer }
import ../../trip { Leg, Rider }
import ../../units { Money }
import ../promises/allowed { may_ride }

pub spec data Tail {
  charged: List<Section>,  // The uncovered sections that are left of the ride that the rider is on.
  leaving: Int,            // Its operator's share for the transfer at that ride's end.
  later: Int,              // The fare for the rides after it.
}

// What's left after `done` of the legs. It's none if a later ride has no price.
pub spec fn tail_of(network: Network, journey: Journey, legs: [Leg], done: Int) -> Tail? {
  opaque

  decreases max(legs.size - done, 0)

  claim if result is some(tail) { tail.leaving >= 0 and 0 <= tail.later <= Int.max_value() }

  if not (0 <= done < legs.size) { return Tail { charged: [], leaving: 0, later: 0 } }
  if route.follow(network, legs[done]) returns traced {
    aboard = try on_boarding(network, journey, traced, tail_of(network, journey, legs, done + 1))
    operator = try network.find_operator(traced.operator)
    if done == 0 { return before_ride(operator, journey.rider, aboard, 0, 0) }

    previous = try network.line(legs[done - 1].line)
    if previous.operator == traced.operator { return aboard }
    transfer = Transfer {
      from_operator: previous.operator,
      arrival: legs[done - 1].to,
      to_operator: traced.operator,
      departure: legs[done].from,
    }

    boarding = transfers.share_due(network, traced.operator, transfer)
    leaving = transfers.share_due(network, previous.operator, transfer)
    return before_ride(operator, journey.rider, aboard, boarding, leaving)
  }

  none
}

// The fare for the whole route.
pub spec fn fare_of(network: Network, journey: Journey, legs: [Leg]) -> Int? {
  tail_of(network, journey, legs, 0)?.later
}

pub spec fn on_boarding(
  network: Network,
  journey: Journey,
  traced: TracedLeg,
  after: Tail?,
) -> Tail? {
  rest = try after
  Tail { ..rest, charged: unpaid(network, journey, traced.sections) + rest.charged }
}

pub spec fn unpaid(network: Network, journey: Journey, sections: [Section]) -> [Section] {
  sections.filter(section => not Wallet.of_journey(journey).covers(network, section))
}

pub spec fn before_ride(
  operator: Operator,
  rider: Rider,
  ride: Tail,
  boarding: Int,
  leaving: Int,
) -> Tail? {
  later = ride.later + (try ride_fare(operator, rider, ride.charged, boarding + ride.leaving))
  if later > Int.max_value() { none } else { Tail { charged: [], leaving, later } }
}

// What a ride with no express costs, if its operator offers so much for its transfers.
pub spec fn ride_fare(
  operator: Operator,
  rider: Rider,
  charged: [Section],
  offered: Int,
) -> Money? {
  price = try base_price(operator, charged)
  base = BaseFare { covered_km: 0, charged_km: try track.checked_length(charged), price }
  charge.price_for(rider, operator, base, 0, price - min(max(offered, 0), price))
}

// The table's price, or that of the cheapest special that fits, if that's lower.
pub spec fn base_price(operator: Operator, charged: [Section]) -> Money? {
  opaque

  claim (result is none) == (charged.size > 0 and table_price(operator, charged) is none)
  claim if result is some(price)
      and charged.size > 0
      and table_price(operator, charged) is some(listed) {
    price <= listed
      and (every hop in operator.short_hops {
        if fits(hop, charged) { price <= hop.price }
      })
      and (price == listed
        or any hop in operator.short_hops { fits(hop, charged) and hop.price == price })
  }

  claim if charged.size == 0 { result == 0 }

  if charged.size == 0 { return 0 }
  listed = try table_price(operator, charged)
  fitting = operator.short_hops.filter(hop => fits(hop, charged))
  min(listed, fitting.map(hop => hop.price).min() else listed)
}

pub spec fn table_price(operator: Operator, charged: [Section]) -> Money? {
  bands.price(operator.fares, try track.checked_length(charged))
}

// The specials of the operator that the rider is with, after `done` of the legs.
pub spec fn specials_after(network: Network, legs: [Leg], done: Int) -> [ShortHop] {
  if not (0 < done <= legs.size) { return [] }
  line = network.line(legs[done - 1].line) else return []
  operator = network.find_operator(line.operator) else return []
  operator.short_hops
}

// It has all that the passes cover on the lines that the rider could take.
pub spec fn has_all_cover(network: Network, journey: Journey, cover: Cover) -> Bool {
  opaque
  every section: Section {
    if may_ride(network, journey, section.stretch.line) {
      cover.has(section) == Wallet.of_journey(journey).covers(network, section)
    }
  }
}
