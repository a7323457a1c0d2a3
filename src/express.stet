// Prices the express trains of a ride. A pass doesn't cover these.
import ./bands
import ./network { Network }
import ./route { Ride }
import ./track
import ./trip { Refusal }
import ./units { Km, Money }

pub data Supplement { express: Text, km: Km, price: Money }

// Consecutive legs on one express pay one supplement, since a train may run over several lines.
pub fn supplements(network: Network, ride: Ride) -> List<Supplement> {
  expresses = network.operator(ride.operator()).expresses
  var found = List<Supplement>()
  for run in ride.legs.chunks_by(traced => traced.leg.express) {
    name = run[0].leg.express else continue
    express = expresses.get(name) else fail Refusal.no_express(name, run[0].leg.line)
    if run.first_where(traced => not express.lines.has(traced.leg.line)) is some(stray) {
      fail Refusal.no_express(name, stray.leg.line)
    }

    km = track.length(run.flat_map(traced => traced.sections))
    price = bands.price(express.supplements, km) else fail Refusal.beyond_bands(name, km)
    found.push(Supplement { express: name, km, price })
  }

  found
}
