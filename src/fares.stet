// Prices a trip. This is the library's entry point.
part never_dearer

import ./base_fare { BaseFare, Pricing }
import ./charge { Charge }
import ./express
import ./network { Network }
import ./passes { Cover, is_on_valid_pass }
import ./quote { Quote }
import ./route { Ride }
import ./track { Section }
import ./transfers
import ./trip { Refusal, Rider, Trip }

pub fn price(network: Network, trip: Trip) -> Quote fails Refusal {
  claim never panics
  claim terminates

  // A trip gets a quote if it can be ridden and its undiscounted fare isn't too large to hold.
  claim if succeeds { can_be_ridden(network, trip) }
  claim if can_be_ridden(network, trip) and has_room_for_full_fare(network, trip) { succeeds }

  claim if succeeds {
    result.charges.size == route.fares_started(network, trip.route)
  }

  claim if succeeds {
    route.are_rides_of(network, route.rides(network, trip.route), trip.route)
  }

  claim if succeeds {
    every at, ride in route.rides(network, trip.route) {
      result.charges[at].operator == ride.operator()
        and result.charges[at].from == ride.legs[0].leg.from
        and result.charges[at].to == ride.last_leg().to
        and accounts_for_distance(network, ride, result.charges[at].base)
        and spares_covered_sections(network, trip, ride, result.charges[at].base)
    }
  }

  rides = route.rides(network, trip.route)
  prove every ride in rides { network.find_operator(ride.operator()) is not none }
  cover = Cover.new(network, trip)
  proof base_fares_follow_the_track(network, trip, rides, cover)
  prove rides.sum(ride => full_fare_under(network, ride, cover) else 0)
    == rides.sum(ride => full_fare(network, ride, uncovered(network, trip, ride)) else 0)
  quote_for(network, rides, terms_for(network, rides, trip.rider, cover))
}

// The route and the valid passes are on the network's track, and each ride is within its tables.
pub spec fn can_be_ridden(network: Network, trip: Trip) -> Bool {
  opaque
  route.can_be_followed(network, trip.route)
    and passes.has_usable_passes(network, trip)
    and if route.rides(network, trip.route) returns rides {
      every ride in rides {
        full_fare(network, ride, uncovered(network, trip, ride)) is not none
      }
    }
}

spec fn has_room_for_full_fare(network: Network, trip: Trip) -> Bool {
  opaque
  if route.rides(network, trip.route) returns rides {
    rides.sum(ride => full_fare(network, ride, uncovered(network, trip, ride)) else 0)
      <= Int.max_value()
  }
}

// A ride's table price and supplements, before any special, discount or child's reduction.
spec fn full_fare(network: Network, ride: Ride, charged: [Section]) -> Int? {
  (try base_fare.table_price(network, ride, charged)) + (try express.total(network, ride))
}

spec fn uncovered(network: Network, trip: Trip, ride: Ride) -> [Section] {
  ride.sections().filter(section => not is_on_valid_pass(network, trip, section))
}

spec fn full_fare_under(network: Network, ride: Ride, cover: Cover) -> Int? {
  full_fare(network, ride, ride.sections().filter(section => not cover.has(section)))
}

// A ride that's covered in full earns no discounts, and those can be worth more than its fare.
// Then the rider keeps them. A child keeps them whenever an adult would, or could pay more.
fn terms_for(network: Network, rides: [Ride], rider: Rider, take cover: Cover) -> Terms {
  keeps_discounts = is_dearer_with_pass(network, rides, :adult, cover)
    or (rider == :child and is_dearer_with_pass(network, rides, :child, cover))
  Terms { rider, cover, earners: if keeps_discounts { :all_rides } else { :charged_rides } }
}

// Every meter between the stations of a ride's legs is either covered or charged, and no other is.
spec fn accounts_for_distance(network: Network, ride: Ride, base: BaseFare) -> Bool {
  base.covered_km + base.charged_km == ride.legs.sum(traced => route.distance(network, traced.leg))
}

proof fn base_fares_follow_the_track(network: Network, trip: Trip, rides: [Ride], cover: Cover) {
  require every ride in rides { route.is_one_ride(network, ride) }
  require every section: Section {
    cover.has(section) == is_on_valid_pass(network, trip, section)
  }

  claim every ride in rides {
    full_fare_under(network, ride, cover)
      == full_fare(network, ride, uncovered(network, trip, ride))
  }

  claim every ride in rides {
    if BaseFare.new(network, ride, cover, :with_specials) returns base {
      accounts_for_distance(network, ride, base)
        and spares_covered_sections(network, trip, ride, base)
    }
  } by {
    route.sections_add_up(network, ride)
  }
}

spec fn spares_covered_sections(network: Network, trip: Trip, ride: Ride, base: BaseFare) -> Bool {
  charged = uncovered(network, trip, ride)
  base.charged_km == charged.sum(section => section.km())
    and if charged.size == 0 { base.price == 0 }
}

// Whether losing the discounts around covered rides would make a pass dearer than none. The pass is
// weighed at table prices, or a special could tip the balance and so cost the rider the discounts.
// It's false if the trip is refused without the pass, as when a ride only fits its table with one.
fn is_dearer_with_pass(network: Network, rides: [Ride], rider: Rider, cover: Cover) -> Bool {
  if cover.is_empty() { return false }

  withheld = quote_for(network, rides, Terms { rider, cover: Cover.nothing() }) catch _ {
    return false
  }

  // The same trip has just been priced, so this can only fail by being too large to add up.
  shown = quote_for(network, rides, Terms { rider, cover, pricing: :table_only }) catch _ {
    return true
  }

  shown.total > withheld.total
}

// One way of pricing a trip's rides.
data Terms {
  rider: Rider,
  cover: Cover,
  earners: Earners = :charged_rides,
  pricing: Pricing = :with_specials,
}

// The rides that earn a discount for a transfer to or from them.
type Earners = charged_rides | all_rides

fn Earners.include(self, base: BaseFare) -> Bool { self == :all_rides or base.is_charged() }

fn quote_for(network: Network, rides: [Ride], terms: Terms) -> Quote {
  spec has_prices = every ride in rides { full_fare_under(network, ride, terms.cover) is not none }

  claim if succeeds { has_prices }
  claim if has_prices
      and rides.sum(ride => full_fare_under(network, ride, terms.cover) else 0) <= Int.max_value() {
    succeeds
  }

  proof full_fares_can_be_charged(network, rides, terms)
  charges = charges_for(network, rides, terms)
  prove charges.sum(priced => priced.amount)
    <= rides.sum(ride => full_fare_under(network, ride, terms.cover) else 0)
  Quote.new(charges)
}

proof fn full_fares_can_be_charged(network: Network, rides: [Ride], terms: Terms) {
  claim if (every ride in rides { full_fare_under(network, ride, terms.cover) is not none })
      and rides.sum(ride => full_fare_under(network, ride, terms.cover) else 0) <= Int.max_value() {
    every at in 0..rides.size { can_be_charged_at(network, rides, terms, at) }
  }

  prove every ride in rides { (full_fare_under(network, ride, terms.cover) else 0) >= 0 }
  prove every at in 0..rides.size {
    (full_fare_under(network, rides[at], terms.cover) else 0)
      <= rides.sum(ride => full_fare_under(network, ride, terms.cover) else 0)
  }
}

fn charges_for(network: Network, rides: [Ride], terms: Terms) -> List<Charge> {
  claim if fails {
    any at in 0..rides.size { not can_be_charged_at(network, rides, terms, at) }
  }

  claim if succeeds {
    result.size == rides.size and every at, ride in rides {
      BaseFare.new(network, ride, terms.cover, terms.pricing) returns _
        and result[at].base == BaseFare.new(network, ride, terms.cover, terms.pricing)
    }
  }

  claim if succeeds {
    every at, priced in result {
      is_charge_at(network, rides, terms.rider, terms.earning(rides), at, priced)
    }
  }

  claim if succeeds {
    every at, ride in rides {
      full_fare_under(network, ride, terms.cover) is some(most) and result[at].amount <= most
    }
  }

  bases = rides.map(ride => BaseFare.new(network, ride, terms.cover, terms.pricing))
  earning = bases.map(base => terms.earners.include(base))
  prove identical(earning, terms.earning(rides))
  var charges = List<Charge>()
  for at, ride in rides {
    invariant every done in 0..at { charges[done].base == bases[done] }
    invariant every done in 0..at {
      full_fare_under(network, rides[done], terms.cover) is some(most)
        and charges[done].amount <= most
    }

    // Each charge so far is what its ride comes to.
    invariant every done in 0..at {
      is_charge_at(network, rides, terms.rider, earning, done, charges[done])
    }

    offer = transfers.offer(network, rides, earning, at)
    charges.push(Charge.new(network, ride, bases[at], offer, terms.rider))
  }

  charges
}

// Which rides earn their neighbors a discount.
spec fn Terms.earning(self, rides: [Ride]) -> [Bool] {
  rides.map(
    ride => @earners == :all_rides
      or ride.sections().sum(section => if @cover.has(section) { 0 } else { section.km() }) > 0
  )
}

spec fn can_be_charged_at(network: Network, rides: [Ride], terms: Terms, at: Int) -> Bool {
  0 <= at < rides.size
    and full_fare_under(network, rides[at], terms.cover) is not none
    and if BaseFare.new(network, rides[at], terms.cover, terms.pricing) returns base
        and transfers.offer(network, rides, terms.earning(rides), at) returns offer {
          charge.can_be_charged(network, rides[at], base, offer)
        }
}

// Whether `priced` is what the ride at `at` comes to, given its base fare.
spec fn is_charge_at(
  network: Network,
  rides: [Ride],
  rider: Rider,
  earning: [Bool],
  at: Int,
  priced: Charge,
) -> Bool {
  if not (0 <= at < rides.size and transfers.offer(network, rides, earning, at) returns _) {
    return false
  }

  offer = transfers.offer(network, rides, earning, at)
  Charge.new(network, rides[at], priced.base, offer, rider) returns _
    and priced
      == (Charge.new(network, rides[at], priced.base, offer, rider) catch _ { return false })
}
