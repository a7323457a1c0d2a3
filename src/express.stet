// Prices the express trains of a ride. A pass doesn't cover these.
import ./bands
import ./definition { Operator }
import ./network { Network }
import ./route { Ride, TracedLeg }
import ./track
import ./trip { Refusal }
import ./units { Km, Money }

pub data Supplement { express: Text, km: Km, price: Money }

// Each run of legs on an express pays one supplement.
pub fn supplements(network: Network, ride: Ride) -> List<Supplement> {
  claim succeeds == (total(network, ride) is not none)
  claim if succeeds { total(network, ride) == result.sum(extra => extra.price) }

  operator = network.operator(ride.operator())
  runs = runs_of(ride)
  var found = List<Supplement>()
  for at, run in runs {
    invariant every done in 0..at { run_price(operator, runs[done]) is not none }
    invariant found.sum(extra => extra.price)
      == runs[..at].sum(done => run_price(operator, done) else 0)

    name = run[0].leg.express else continue
    express = operator.expresses.get(name) else fail Refusal.no_express(name, run[0].leg.line)
    if run.first_where(traced => not express.lines.has(traced.leg.line)) is some(stray) {
      fail Refusal.no_express(name, stray.leg.line)
    }

    km = track.length(run.flat_map(traced => traced.sections))
    price = bands.price(express.supplements, km) else fail Refusal.beyond_bands(name, km)
    found.push(Supplement { express: name, km, price })
  }

  found
}

// Cuts a ride into runs, each of which could be on one train.
fn runs_of(ride: Ride) -> List<List<TracedLeg>> {
  claim never panics
  claim are_runs_of(result, ride.legs)

  // One supplement never covers trains on both sides of a walk.
  claim every run in result {
    every at in 1..run.size { run[at].leg.from == run[at - 1].leg.to }
  }

  var runs = List<List<TracedLeg>>()
  for at, traced in ride.legs {
    invariant are_runs_of(runs, ride.legs[..at])
    invariant runs.size <= at
    invariant if at > 0 { runs.last() is some(run) and run.last() == ride.legs[at - 1] }

    if at > 0 and continues_run(ride.legs[at - 1], traced) {
      runs[runs.size - 1].push(traced)
    } else {
      runs.push([traced])
    }
  }

  runs
}

// A train may run over several lines. Each counts its distances from its own start, so a change of
// line is never taken as turning back.
fn continues_run(previous: TracedLeg, next: TracedLeg) -> Bool {
  turns_back = next.leg.line == previous.leg.line and next.is_outbound != previous.is_outbound
  next.leg.express == previous.leg.express and next.leg.from == previous.leg.to and not turns_back
}

// The runs hold the legs, each once and in order, and break exactly where one can't continue.
spec fn are_runs_of(runs: [List<TracedLeg>], legs: [TracedLeg]) -> Bool {
  opaque
  runs.flat_map(run => run) == legs
    and (every run in runs {
      run.size > 0 and every at in 1..run.size { continues_run(run[at - 1], run[at]) }
    })
    and every at in 1..runs.size {
      runs[at - 1].last() is some(previous) and not continues_run(previous, runs[at][0])
    }
}

// What a ride's expresses cost together. It's none if any of them has no price.
pub spec fn total(network: Network, ride: Ride) -> Int? {
  operator = try network.find_operator(ride.operator())
  runs = runs_of(ride)
  if any run in runs { run_price(operator, run) is none } { return none }
  runs.sum(run => run_price(operator, run) else 0)
}

// What consecutive legs on one service cost extra. It's none if that's an express that doesn't run
// on all of their lines, or they go beyond its last band.
spec fn run_price(operator: Operator, run: [TracedLeg]) -> Money? {
  name = run.first()?.leg.express else return 0
  express = try operator.expresses.get(name)
  if any traced in run { not express.lines.has(traced.leg.line) } { return none }
  bands.price(
    express.supplements,
    try track.checked_length(run.flat_map(traced => traced.sections)),
  )
}

pub proof fn is_free_without_one(network: Network, ride: Ride) {
  require network.find_operator(ride.operator()) is not none
  require every traced in ride.legs { traced.leg.express is none }

  claim total(network, ride) == 0

  prove every run in runs_of(ride) { run.size > 0 and ride.legs.has(run[0]) }
}
