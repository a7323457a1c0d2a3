// Prices a trip. This is the library's entry point.
import ./base_fare { BaseFare }
import ./child
import ./express
import ./network { Network }
import ./passes { Cover }
import ./quote { Charge, Quote }
import ./route { Ride }
import ./trip { Refusal, Rider, Trip }

pub fn price(network: Network, trip: Trip) -> Quote fails Refusal {
  rides = route.rides(network, trip.route)
  cover = Cover.new(network, trip)
  Quote.new(rides.map(ride => charge_for(network, ride, cover, trip.rider)))
}

fn charge_for(network: Network, ride: Ride, cover: Cover, rider: Rider) -> Charge {
  base = BaseFare.new(network, ride, cover)
  supplements = express.supplements(network, ride)
  var adult = base.price
  for supplement in supplements {
    adult = adult.checked_add(supplement.price) else fail Refusal.too_large
  }

  amount = match rider {
    :adult => adult
    :child => child.price(adult, network.operator(ride.operator()).child_rounding)
  }

  Charge {
    operator: ride.operator(),
    from: ride.from(),
    to: ride.to(),
    base,
    supplements,
    child_reduction: adult - amount,
    amount,
  }
}
