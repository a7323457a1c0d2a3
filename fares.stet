// Prices a trip, or finds a journey's cheapest route. This is the library's entry point, and the
// one module that other projects import.
pub module

// These two parts have `cheapest`.
part fares/cheapest, fares/journey_passes

// The rest never run. They say what the claims mean, and prove them.
part fares/promises/trips, fares/promises/journeys, fares/promises/terms
part fares/proofs/pricing, fares/proofs/never_dearer, fares/proofs/unridden_lines
part fares/proofs/flat_fares, fares/proofs/seen_routes, fares/proofs/staying_aboard
part fares/proofs/same_track, fares/proofs/tail_bounds_price

import ./src/bands
import ./src/base_fare
import ./src/charge
import ./src/child
import ./src/definition
import ./src/express
import ./src/journey
import ./src/network
import ./src/network_checks
import ./src/passes { Cover, Wallet }
import ./src/quote
import ./src/route { Ride }
import ./src/transfers
import ./src/trip
import ./src/units

pub type Money = units.Money
pub type Km = units.Km

// A network, and the parts of its definition.
pub type Network = network.Network
pub type Definition = definition.Definition
pub type Operator = definition.Operator
pub type Band = bands.Band
pub type Bands = bands.Bands
pub type ShortHop = definition.ShortHop
pub type Stops = definition.Stops
pub type Express = definition.Express
pub type Rounding = child.Rounding
pub type Step = child.Step
pub type Direction = child.Direction
pub type Line = definition.Line
pub type TransferDiscount = definition.TransferDiscount
pub type Shares = definition.Shares
pub type NetworkError = network_checks.NetworkError
pub type Flaw = network_checks.Flaw

// What a rider asks to have priced.
pub type Trip = trip.Trip
pub type Rider = trip.Rider
pub type Leg = trip.Leg
pub type Pass = trip.Pass
pub type PassLeg = trip.PassLeg

// The answer.
pub type Quote = quote.Quote
pub type Charge = charge.Charge
pub type BaseFare = base_fare.BaseFare
pub type Supplement = express.Supplement
pub type Refusal = trip.Refusal

// What `cheapest` takes, and why it may find nothing.
pub type Journey = journey.Journey
pub type Changes = journey.Changes
pub type JourneyRefusal = journey.JourneyRefusal

pub fn price(network: Network, trip: Trip) -> Quote fails Refusal {
  claim never panics
  claim terminates

  // A trip gets a quote if it can be ridden and its undiscounted fare isn't too large to hold.
  claim if succeeds { can_be_ridden(network, trip) }
  claim if can_be_ridden(network, trip) and has_room_for_full_fare(network, trip) { succeeds }

  claim if succeeds {
    result.charges.size == route.fares_started(network, trip.route)
  }

  claim if succeeds {
    route.are_rides_of(network, route.rides(network, trip.route), trip.route)
  }

  claim if succeeds {
    every at, ride in route.rides(network, trip.route) {
      result.charges[at].operator == ride.operator()
        and result.charges[at].from == ride.legs[0].leg.from
        and result.charges[at].to == ride.last_leg().to
        and accounts_for_distance(network, ride, result.charges[at].base)
        and spares_covered_sections(network, trip, ride, result.charges[at].base)
        and pays_one_base_fare(network, ride, result.charges[at].base)
    }
  }

  claim if succeeds {
    every at, ride in route.rides(network, trip.route) {
      adds_up(network, ride, result.charges[at])
        and is_riders_price(network, trip.rider, result.charges[at])
    }
  }

  claim if succeeds {
    every at, priced in result.charges {
      gets_its_discounts(network, route.rides(network, trip.route), at, priced)
    }
  }

  rides = route.rides(network, trip.route)
  prove every ride in rides { network.find_operator(ride.operator()) is not none }
  cover = Cover.of_trip(network, trip)
  proof sections_are_on_ridden_lines(network, trip.route, rides)
  proof base_fares_follow_the_track(network, trip, rides, cover)
  prove rides.sum(ride => full_fare_under(network, ride, cover) else 0)
    == rides.sum(ride => full_fare(network, ride, uncovered(network, trip, ride)) else 0)
  quoted = quote_for(network, rides, trip.rider, cover)

  // The quote has the base fares that the lemma above is about.
  prove every at, ride in rides {
    base_fare.new(network, ride, cover) returns base and quoted.charges[at].base == base
  }

  prove every at, ride in rides {
    quoted.charges[at].operator == ride.operator()
      and quoted.charges[at].from == ride.legs[0].leg.from
      and quoted.charges[at].to == ride.last_leg().to
  }

  quoted
}

fn quote_for(network: Network, rides: [Ride], rider: Rider, cover: Cover) -> Quote {
  spec has_prices = every ride in rides { full_fare_under(network, ride, cover) is not none }

  claim if succeeds { has_prices }
  claim if has_prices
      and rides.sum(ride => full_fare_under(network, ride, cover) else 0) <= Int.max_value() {
    succeeds
  }

  proof full_fares_can_be_charged(network, rides, cover)
  charges = charges_for(network, rides, rider, cover)
  prove charges.sum(priced => priced.amount)
    <= rides.sum(ride => full_fare_under(network, ride, cover) else 0)
  quote.new(charges)
}

fn charges_for(network: Network, rides: [Ride], rider: Rider, cover: Cover) -> List<Charge> {
  claim if fails {
    any at in 0..rides.size { not can_be_charged_at(network, rides, cover, at) }
  }

  claim if succeeds {
    result.size == rides.size and every at, ride in rides {
      base_fare.new(network, ride, cover) returns _
        and result[at].base == base_fare.new(network, ride, cover)
    }
  }

  claim if succeeds {
    every at, priced in result { is_charge_at(network, rides, rider, at, priced) }
  }

  claim if succeeds {
    every at, ride in rides {
      full_fare_under(network, ride, cover) is some(most) and result[at].amount <= most
    }
  }

  claim if succeeds {
    every at, ride in rides {
      adds_up(network, ride, result[at]) and is_riders_price(network, rider, result[at])
    }
  }

  bases = rides.map(ride => base_fare.new(network, ride, cover))
  var charges = List<Charge>()
  for at, ride in rides {
    invariant every done in 0..at { charges[done].base == bases[done] }

    // Each charge so far is what its ride comes to.
    invariant every done in 0..at { is_charge_at(network, rides, rider, done, charges[done]) }

    offer = transfers.offer(network, rides, at)
    charges.push(charge.new(network, ride, bases[at], offer, rider))
  }

  charges
}
