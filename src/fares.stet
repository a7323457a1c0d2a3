// Prices a trip. This is the library's entry point.
import ./base_fare { BaseFare }
import ./network { Network }
import ./passes { Cover }
import ./quote { Charge, Quote }
import ./route { Ride }
import ./trip { Refusal, Trip }

pub fn price(network: Network, trip: Trip) -> Quote fails Refusal {
  rides = route.rides(network, trip.route)
  cover = Cover.new(network, trip)
  Quote.new(rides.map(ride => charge_for(network, ride, cover)))
}

fn charge_for(network: Network, ride: Ride, cover: Cover) -> Charge {
  base = BaseFare.new(network, ride, cover)
  Charge { operator: ride.operator(), from: ride.from(), to: ride.to(), base, amount: base.price }
}
