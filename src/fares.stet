// Prices a trip. This is the library's entry point.
import ./bands
import ./network { Network }
import ./quote { Charge, Quote }
import ./route { Ride }
import ./track
import ./trip { Refusal, Trip }

pub fn price(network: Network, trip: Trip) -> Quote fails Refusal {
  Quote.new(route.rides(network, trip.route).map(ride => charge_for(network, ride)))
}

fn charge_for(network: Network, ride: Ride) -> Charge {
  operator = ride.operator()
  km = track.length(ride.sections())
  base_fare =
    bands.price(network.operator(operator).fares, km) else fail Refusal.beyond_bands(operator, km)
  Charge { operator, from: ride.from(), to: ride.to(), km, base_fare, amount: base_fare }
}
