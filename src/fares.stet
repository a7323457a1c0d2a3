// Prices a trip. This is the library's entry point.
import ./base_fare { BaseFare }
import ./charge { Charge }
import ./network { Network }
import ./passes { Cover }
import ./quote { Quote }
import ./route { Ride }
import ./transfers
import ./trip { Refusal, Rider, Trip }

pub fn price(network: Network, trip: Trip) -> Quote fails Refusal {
  rides = route.rides(network, trip.route)
  cover = Cover.new(network, trip)
  usual = quote_for(network, rides, trip.rider, cover, :charged_rides)
  if usual.charges.all(charge => charge.base.is_charged()) { return usual }

  // A ride that's covered in full earns no discounts, and those can be worth more than its fare. So
  // compare with showing no pass, unless the trip is too long to have a fare without one.
  without_pass = quote_for(network, rides, trip.rider, Cover.nothing(), :charged_rides) catch _ {
    return usual
  }

  if usual.total <= without_pass.total { return usual }
  quote_for(network, rides, trip.rider, cover, :all_rides)
}

// The rides that earn a discount for a transfer to or from them.
type Earners = charged_rides | all_rides

fn quote_for(
  network: Network,
  rides: [Ride],
  rider: Rider,
  cover: Cover,
  earners: Earners,
) -> Quote {
  bases = rides.map(ride => BaseFare.new(network, ride, cover))
  counts = bases.map(base => earners == :all_rides or base.is_charged())
  var charges = List<Charge>()
  for at, ride in rides {
    offer = transfers.offer(network, rides, counts, at)
    charges.push(Charge.new(network, ride, bases[at], offer, rider))
  }

  Quote.new(charges)
}
