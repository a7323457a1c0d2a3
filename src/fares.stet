// Prices a trip. This is the library's entry point.
import ./base_fare { BaseFare }
import ./express
import ./network { Network }
import ./passes { Cover }
import ./quote { Charge, Quote }
import ./route { Ride }
import ./trip { Refusal, Trip }

pub fn price(network: Network, trip: Trip) -> Quote fails Refusal {
  rides = route.rides(network, trip.route)
  cover = Cover.new(network, trip)
  Quote.new(rides.map(ride => charge_for(network, ride, cover)))
}

fn charge_for(network: Network, ride: Ride, cover: Cover) -> Charge {
  base = BaseFare.new(network, ride, cover)
  supplements = express.supplements(network, ride)
  var amount = base.price
  for supplement in supplements {
    amount = amount.checked_add(supplement.price) else fail Refusal.too_large
  }

  Charge { operator: ride.operator(), from: ride.from(), to: ride.to(), base, supplements, amount }
}
