// Prices the express trains of a ride. A pass doesn't cover these.
import ./bands
import ./network { Network, Operator }
import ./route { Ride, TracedLeg }
import ./track
import ./trip { Refusal }
import ./units { Km, Money }

pub data Supplement { express: Text, km: Km, price: Money }

// Consecutive legs on one express pay one supplement, since a train may run over several lines.
pub fn supplements(network: Network, ride: Ride) -> List<Supplement> {
  claim succeeds == (total(network, ride) is not none)
  claim if succeeds { total(network, ride) == result.sum(extra => extra.price) }

  operator = network.operator(ride.operator())
  runs = ride.legs.chunks_by(traced => traced.leg.express)
  var found = List<Supplement>()
  for at, run in runs {
    invariant every done in 0..at { run_price(operator, runs[done]) is not none }
    invariant found.sum(extra => extra.price)
      == runs[..at].sum(done => run_price(operator, done) else 0)

    name = run[0].leg.express else continue
    express = operator.expresses.get(name) else fail Refusal.no_express(name, run[0].leg.line)
    if run.first_where(traced => not express.lines.has(traced.leg.line)) is some(stray) {
      fail Refusal.no_express(name, stray.leg.line)
    }

    km = track.length(run.flat_map(traced => traced.sections))
    price = bands.price(express.supplements, km) else fail Refusal.beyond_bands(name, km)
    found.push(Supplement { express: name, km, price })
  }

  found
}

// What a ride's expresses cost together. It's none if any of them has no price.
pub spec fn total(network: Network, ride: Ride) -> Int? {
  operator = try network.find_operator(ride.operator())
  runs = ride.legs.chunks_by(traced => traced.leg.express)
  if any run in runs { run_price(operator, run) is none } { return none }
  runs.sum(run => run_price(operator, run) else 0)
}

// What consecutive legs on one service cost extra. It's none if that's an express that doesn't run
// on all of their lines, or they go beyond its last band.
spec fn run_price(operator: Operator, run: [TracedLeg]) -> Money? {
  name = run.first()?.leg.express else return 0
  express = try operator.expresses.get(name)
  if any traced in run { not express.lines.has(traced.leg.line) } { return none }
  bands.price(
    express.supplements,
    try track.checked_length(run.flat_map(traced => traced.sections)),
  )
}
