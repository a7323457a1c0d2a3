// Prices a trip. This is the library's entry point.
import ./base_fare { BaseFare }
import ./charge { Charge }
import ./network { Network }
import ./passes { Cover }
import ./quote { Quote }
import ./route
import ./transfers
import ./trip { Refusal, Trip }

pub fn price(network: Network, trip: Trip) -> Quote fails Refusal {
  rides = route.rides(network, trip.route)
  cover = Cover.new(network, trip)
  bases = rides.map(ride => BaseFare.new(network, ride, cover))
  counts = bases.map(base => base.charged_km > 0)
  var charges = List<Charge>()
  for at, ride in rides {
    offer = transfers.offer(network, rides, counts, at)
    charges.push(Charge.new(network, ride, bases[at], offer, trip.rider))
  }

  Quote.new(charges)
}
