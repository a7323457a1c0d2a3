// Prices a trip. This is the library's entry point.
part never_dearer

import ./base_fare { BaseFare }
import ./charge { Charge }
import ./network { Network }
import ./passes { Cover, is_on_valid_pass }
import ./quote { Quote }
import ./route { Ride }
import ./track { Section }
import ./transfers
import ./trip { Refusal, Rider, Trip }

pub fn price(network: Network, trip: Trip) -> Quote fails Refusal {
  claim if succeeds {
    result.charges.size == route.fares_started(network, trip.route)
  }

  claim if succeeds {
    route.are_rides_of(network, route.rides(network, trip.route), trip.route)
  }

  claim if succeeds {
    every at, ride in route.rides(network, trip.route) {
      result.charges[at].operator == ride.operator()
        and result.charges[at].from == ride.legs[0].leg.from
        and result.charges[at].to == ride.last_leg().to
        and accounts_for_distance(network, ride, result.charges[at].base)
        and spares_covered_sections(network, trip, ride.sections(), result.charges[at].base)
    }
  }

  rides = route.rides(network, trip.route)
  cover = Cover.new(network, trip)

  // A ride that's covered in full earns no discounts, and those can be worth more than its fare.
  // Then the rider keeps them. A child keeps them whenever an adult would, or could pay more.
  keeps_discounts = is_dearer_with_pass(network, rides, :adult, cover)
    or (trip.rider == :child and is_dearer_with_pass(network, rides, :child, cover))
  earners: Earners = if keeps_discounts { :all_rides } else { :charged_rides }
  priced = quote_for(network, rides, trip.rider, cover, earners)
  prove every at, ride in rides {
    accounts_for_distance(network, ride, priced.charges[at].base)
      and spares_covered_sections(network, trip, ride.sections(), priced.charges[at].base)
  } by {
    route.sections_add_up(network, ride)
    base_spares_covered_sections(network, trip, ride, cover)
  }

  priced
}

// Every meter between the stations of a ride's legs is either covered or charged, and no other is.
spec fn accounts_for_distance(network: Network, ride: Ride, base: BaseFare) -> Bool {
  base.covered_km + base.charged_km == ride.legs.sum(traced => route.distance(network, traced.leg))
}

proof fn base_spares_covered_sections(network: Network, trip: Trip, ride: Ride, cover: Cover) {
  require every section: Section {
    cover.has(section) == is_on_valid_pass(network, trip, section)
  }

  claim if BaseFare.new(network, ride, cover) returns base {
    spares_covered_sections(network, trip, ride.sections(), base)
  }
}

spec fn spares_covered_sections(
  network: Network,
  trip: Trip,
  ridden: [Section],
  base: BaseFare,
) -> Bool {
  uncovered = ridden.filter(section => not is_on_valid_pass(network, trip, section))
  base.charged_km == uncovered.sum(section => section.km())
    and if uncovered.is_empty() { base.price == 0 }
}

// It's false if the trip is refused without the pass, as when a ride only fits its table with one.
fn is_dearer_with_pass(network: Network, rides: [Ride], rider: Rider, cover: Cover) -> Bool {
  withheld = quote_for(network, rides, rider, Cover.nothing(), :charged_rides) catch _ {
    return false
  }

  // The same trip has just been priced, so this can only fail by being too large to add up.
  shown = quote_for(network, rides, rider, cover, :charged_rides) catch _ { return true }
  shown.total > withheld.total
}

// The rides that earn a discount for a transfer to or from them.
type Earners = charged_rides | all_rides

fn Earners.include(self, base: BaseFare) -> Bool { self == :all_rides or base.is_charged() }

fn quote_for(
  network: Network,
  rides: [Ride],
  rider: Rider,
  cover: Cover,
  earners: Earners,
) -> Quote {
  claim if succeeds {
    result.charges.size == rides.size and every at, ride in rides {
      BaseFare.new(network, ride, cover) returns _
        and result.charges[at].base == BaseFare.new(network, ride, cover)
    }
  }

  claim if succeeds {
    earning = result.charges.map(priced => earners.include(priced.base))
    every at, priced in result.charges { is_charge_at(network, rides, rider, earning, at, priced) }
  }

  bases = rides.map(ride => BaseFare.new(network, ride, cover))
  earning = bases.map(base => earners.include(base))
  var charges = List<Charge>()
  for at, ride in rides {
    invariant every done in 0..at { charges[done].base == bases[done] }
    invariant every done in 0..at {
      is_charge_at(network, rides, rider, earning, done, charges[done])
    }

    offer = transfers.offer(network, rides, earning, at)
    charges.push(Charge.new(network, ride, bases[at], offer, rider))
  }

  Quote.new(charges)
}

// Whether `priced` is what the ride at `at` comes to, given its base fare.
spec fn is_charge_at(
  network: Network,
  rides: [Ride],
  rider: Rider,
  earning: [Bool],
  at: Int,
  priced: Charge,
) -> Bool {
  if not (0 <= at < rides.size and transfers.offer(network, rides, earning, at) returns _) {
    return false
  }

  offer = transfers.offer(network, rides, earning, at)
  Charge.new(network, rides[at], priced.base, offer, rider) returns _
    and priced
      == (Charge.new(network, rides[at], priced.base, offer, rider) catch _ { return false })
}
