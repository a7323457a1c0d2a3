// The terms and lemmas that carry the claims on a single ride up to `price`.
part of fares

proof fn base_fares_follow_the_track(network: Network, trip: Trip, rides: [Ride], cover: Cover) {
  require every ride in rides { route.is_one_ride(network, ride) }
  require every ride in rides {
    every section in ride.sections() {
      cover.has(section) == Wallet.of_trip(trip).covers(network, section)
    }
  }

  claim every ride in rides {
    full_fare_under(network, ride, cover)
      == full_fare(network, ride, uncovered(network, trip, ride))
  }

  claim every ride in rides {
    if base_fare.new(network, ride, cover) returns base {
      accounts_for_distance(network, ride, base)
        and spares_covered_sections(network, trip, ride, base)
        and pays_one_base_fare(network, ride, base)
    }
  } by {
    route.sections_add_up(network, ride)
  }
}

proof fn sections_are_on_ridden_lines(network: Network, legs: [Leg], rides: [Ride]) {
  require route.are_rides_of(network, rides, legs)

  claim every ride in rides {
    every section in ride.sections() { not passes.is_unridden(network, legs, section.stretch.line) }
  }

  prove every ride in rides {
    every traced in ride.legs { legs.has(traced.leg) }
  }

  prove every ride in rides {
    every traced in ride.legs {
      every section in traced.sections { section.stretch.line == traced.leg.line }
    }
  }
}

proof fn full_fares_can_be_charged(network: Network, rides: [Ride], cover: Cover) {
  claim if (every ride in rides { full_fare_under(network, ride, cover) is not none })
      and rides.sum(ride => full_fare_under(network, ride, cover) else 0) <= Int.max_value() {
    every at in 0..rides.size { can_be_charged_at(network, rides, cover, at) }
  }

  prove every ride in rides { (full_fare_under(network, ride, cover) else 0) >= 0 }
  prove every at in 0..rides.size {
    (full_fare_under(network, rides[at], cover) else 0)
      <= rides.sum(ride => full_fare_under(network, ride, cover) else 0)
  }
}

spec fn full_fare_under(network: Network, ride: Ride, cover: Cover) -> Int? {
  full_fare(network, ride, ride.sections().filter(section => not cover.has(section)))
}

spec fn can_be_charged_at(network: Network, rides: [Ride], cover: Cover, at: Int) -> Bool {
  0 <= at < rides.size
    and full_fare_under(network, rides[at], cover) is not none
    and if base_fare.new(network, rides[at], cover) returns base
        and transfers.offer(network, rides, at) returns offer {
          charge.can_be_charged(network, rides[at], base, offer)
        }
}

// Whether `priced` is what the ride at `at` comes to, given its base fare.
spec fn is_charge_at(
  network: Network,
  rides: [Ride],
  rider: Rider,
  at: Int,
  priced: Charge,
) -> Bool {
  if not (0 <= at < rides.size and transfers.offer(network, rides, at) returns _) { return false }

  offer = transfers.offer(network, rides, at)
  charge.new(network, rides[at], priced.base, offer, rider) returns _
    and priced
      == (charge.new(network, rides[at], priced.base, offer, rider) catch _ { return false })
}
