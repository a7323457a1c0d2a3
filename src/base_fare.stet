// Prices the part of a ride that no pass covers.
import ./bands
import ./network { Network }
import ./passes { Cover }
import ./route { Ride }
import ./track
import ./trip { Refusal }
import ./units { Km, Money }

pub data BaseFare { covered_km: Km, charged_km: Km, price: Money }

pub fn BaseFare.new(network: Network, ride: Ride, cover: Cover) -> BaseFare {
  spec ridden = ride.sections()

  claim if succeeds {
    result.charged_km == ridden.sum(section => if cover.has(section) { 0 } else { section.km() })
  }

  claim if succeeds and ridden.all(section => cover.has(section)) { result.price == 0 }
  claim if succeeds and result.charged_km > 0 {
    result.price == bands.price(network.operator(ride.operator()).fares, result.charged_km)
  }

  sections = ride.sections()
  charged = sections.filter(section => not cover.has(section))
  charged_km = track.length(charged)
  covered_km = track.length(sections) - charged_km
  if charged.is_empty() { return BaseFare { covered_km, charged_km, price: 0 } }

  operator = network.operator(ride.operator())
  price = bands.price(operator.fares, charged_km)
    else fail Refusal.beyond_bands(ride.operator(), charged_km)
  BaseFare { covered_km, charged_km, price }
}
