// The terms and lemmas that carry the claims on a single ride up to `price`.
part of fares

proof fn base_fares_follow_the_track(network: Network, trip: Trip, rides: [Ride], cover: Cover) {
  require every ride in rides { route.is_one_ride(network, ride) }
  require every section: Section {
    cover.has(section) == passes.is_on_valid_pass(network, trip, section)
  }

  claim every ride in rides {
    full_fare_under(network, ride, cover)
      == full_fare(network, ride, uncovered(network, trip, ride))
  }

  claim every ride in rides {
    if base_fare.new(network, ride, cover, :with_specials) returns base {
      accounts_for_distance(network, ride, base)
        and spares_covered_sections(network, trip, ride, base)
        and pays_one_base_fare(network, ride, base)
    }
  } by {
    route.sections_add_up(network, ride)
  }
}

proof fn full_fares_can_be_charged(network: Network, rides: [Ride], terms: Terms) {
  claim if (every ride in rides { full_fare_under(network, ride, terms.cover) is not none })
      and rides.sum(ride => full_fare_under(network, ride, terms.cover) else 0) <= Int.max_value() {
    every at in 0..rides.size { can_be_charged_at(network, rides, terms, at) }
  }

  prove every ride in rides { (full_fare_under(network, ride, terms.cover) else 0) >= 0 }
  prove every at in 0..rides.size {
    (full_fare_under(network, rides[at], terms.cover) else 0)
      <= rides.sum(ride => full_fare_under(network, ride, terms.cover) else 0)
  }
}

spec fn full_fare_under(network: Network, ride: Ride, cover: Cover) -> Int? {
  full_fare(network, ride, ride.sections().filter(section => not cover.has(section)))
}

// Which rides earn their neighbors a discount.
spec fn Terms.earning(self, rides: [Ride]) -> [Bool] {
  rides.map(
    ride => @earners == :all_rides
      or ride.sections().sum(section => if @cover.has(section) { 0 } else { section.km() }) > 0
  )
}

spec fn can_be_charged_at(network: Network, rides: [Ride], terms: Terms, at: Int) -> Bool {
  0 <= at < rides.size
    and full_fare_under(network, rides[at], terms.cover) is not none
    and if base_fare.new(network, rides[at], terms.cover, terms.pricing) returns base
        and transfers.offer(network, rides, terms.earning(rides), at) returns offer {
          charge.can_be_charged(network, rides[at], base, offer)
        }
}

// Whether `priced` is what the ride at `at` comes to, given its base fare.
spec fn is_charge_at(
  network: Network,
  rides: [Ride],
  rider: Rider,
  earning: [Bool],
  at: Int,
  priced: Charge,
) -> Bool {
  if not (0 <= at < rides.size and transfers.offer(network, rides, earning, at) returns _) {
    return false
  }

  offer = transfers.offer(network, rides, earning, at)
  charge.new(network, rides[at], priced.base, offer, rider) returns _
    and priced
      == (charge.new(network, rides[at], priced.base, offer, rider) catch _ { return false })
}
