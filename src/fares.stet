// Prices a trip. This is the library's entry point.
part never_dearer

import ./base_fare { BaseFare, Pricing }
import ./charge { Charge }
import ./network { Network }
import ./passes { Cover, is_on_valid_pass }
import ./quote { Quote }
import ./route { Ride }
import ./track { Section }
import ./transfers
import ./trip { Refusal, Rider, Trip }

pub fn price(network: Network, trip: Trip) -> Quote fails Refusal {
  claim if succeeds {
    result.charges.size == route.fares_started(network, trip.route)
  }

  claim if succeeds {
    route.are_rides_of(network, route.rides(network, trip.route), trip.route)
  }

  claim if succeeds {
    every at, ride in route.rides(network, trip.route) {
      result.charges[at].operator == ride.operator()
        and result.charges[at].from == ride.legs[0].leg.from
        and result.charges[at].to == ride.last_leg().to
        and accounts_for_distance(network, ride, result.charges[at].base)
        and spares_covered_sections(network, trip, ride.sections(), result.charges[at].base)
    }
  }

  rides = route.rides(network, trip.route)
  cover = Cover.new(network, trip)
  proof base_fares_follow_the_track(network, trip, rides, cover)
  quote_for(network, rides, terms_for(network, rides, trip.rider, cover))
}

// A ride that's covered in full earns no discounts, and those can be worth more than its fare.
// Then the rider keeps them. A child keeps them whenever an adult would, or could pay more.
fn terms_for(network: Network, rides: [Ride], rider: Rider, take cover: Cover) -> Terms {
  keeps_discounts = is_dearer_with_pass(network, rides, :adult, cover)
    or (rider == :child and is_dearer_with_pass(network, rides, :child, cover))
  Terms { rider, cover, earners: if keeps_discounts { :all_rides } else { :charged_rides } }
}

// Every meter between the stations of a ride's legs is either covered or charged, and no other is.
spec fn accounts_for_distance(network: Network, ride: Ride, base: BaseFare) -> Bool {
  base.covered_km + base.charged_km == ride.legs.sum(traced => route.distance(network, traced.leg))
}

proof fn base_fares_follow_the_track(network: Network, trip: Trip, rides: [Ride], cover: Cover) {
  require every ride in rides { route.is_one_ride(network, ride) }
  require every section: Section {
    cover.has(section) == is_on_valid_pass(network, trip, section)
  }

  claim every ride in rides {
    if BaseFare.new(network, ride, cover, :with_specials) returns base {
      accounts_for_distance(network, ride, base)
        and spares_covered_sections(network, trip, ride.sections(), base)
    }
  } by {
    route.sections_add_up(network, ride)
  }
}

spec fn spares_covered_sections(
  network: Network,
  trip: Trip,
  ridden: [Section],
  base: BaseFare,
) -> Bool {
  uncovered = ridden.filter(section => not is_on_valid_pass(network, trip, section))
  base.charged_km == uncovered.sum(section => section.km())
    and if uncovered.is_empty() { base.price == 0 }
}

// Whether losing the discounts around covered rides would make a pass dearer than none. The pass is
// weighed at table prices, or a special could tip the balance and so cost the rider the discounts.
// It's false if the trip is refused without the pass, as when a ride only fits its table with one.
fn is_dearer_with_pass(network: Network, rides: [Ride], rider: Rider, cover: Cover) -> Bool {
  if cover.is_empty() { return false }

  withheld = quote_for(network, rides, Terms { rider, cover: Cover.nothing() }) catch _ {
    return false
  }

  // The same trip has just been priced, so this can only fail by being too large to add up.
  shown = quote_for(network, rides, Terms { rider, cover, pricing: :table_only }) catch _ {
    return true
  }

  shown.total > withheld.total
}

// One way of pricing a trip's rides.
data Terms {
  rider: Rider,
  cover: Cover,
  earners: Earners = :charged_rides,
  pricing: Pricing = :with_specials,
}

// The rides that earn a discount for a transfer to or from them.
type Earners = charged_rides | all_rides

fn Earners.include(self, base: BaseFare) -> Bool { self == :all_rides or base.is_charged() }

fn quote_for(network: Network, rides: [Ride], terms: Terms) -> Quote {
  claim if succeeds {
    result.charges.size == rides.size and every at, ride in rides {
      BaseFare.new(network, ride, terms.cover, terms.pricing) returns _
        and result.charges[at].base == BaseFare.new(network, ride, terms.cover, terms.pricing)
    }
  }

  claim if succeeds {
    earning = result.charges.map(priced => terms.earners.include(priced.base))
    every at, priced in result.charges {
      is_charge_at(network, rides, terms.rider, earning, at, priced)
    }
  }

  bases = rides.map(ride => BaseFare.new(network, ride, terms.cover, terms.pricing))
  earning = bases.map(base => terms.earners.include(base))
  var charges = List<Charge>()
  for at, ride in rides {
    invariant every done in 0..at { charges[done].base == bases[done] }
    invariant every done in 0..at {
      is_charge_at(network, rides, terms.rider, earning, done, charges[done])
    }

    offer = transfers.offer(network, rides, earning, at)
    charges.push(Charge.new(network, ride, bases[at], offer, terms.rider))
  }

  Quote.new(charges)
}

// Whether `priced` is what the ride at `at` comes to, given its base fare.
spec fn is_charge_at(
  network: Network,
  rides: [Ride],
  rider: Rider,
  earning: [Bool],
  at: Int,
  priced: Charge,
) -> Bool {
  if not (0 <= at < rides.size and transfers.offer(network, rides, earning, at) returns _) {
    return false
  }

  offer = transfers.offer(network, rides, earning, at)
  Charge.new(network, rides[at], priced.base, offer, rider) returns _
    and priced
      == (Charge.new(network, rides[at], priced.base, offer, rider) catch _ { return false })
}
