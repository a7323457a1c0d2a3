// Each test varies a made-up city, trip or journey in one way, and compares the library's answers
// before and after.
import fares { Band, Definition, Journey, Leg, Network, PassLeg, Supplement, Trip }
import random
import ./helpers { must_get, outcome }
import ./made_up { for_each_trip }
import ./price_model { moves }

test "a flat fare changes nothing for an adult, or on another operator's rides" (seed: u64) {
  for_each_trip(seed, (city, trip) => {
    for name in city.operators.keys() {
      var changed = copy city
      edit operator = changed.operators.get(name) else panic("no such name")
      operator.child_flat_fare = if operator.child_flat_fare is none { 25 } else { none }

      before = outcome(Network.new(city), trip)
      after = outcome(Network.new(changed), trip)
      if trip.rider == :child and before is :quoted(one) and after is :quoted(other) {
        expect one.charges.filter(charge => charge.operator != name)
          == other.charges.filter(charge => charge.operator != name)
      } else {
        expect before == after
      }
    }
  })
}

test "neither a pass nor being a child makes a trip dearer, or gets it refused" (seed: u64) {
  for_each_trip(seed, (city, trip) => {
    network = Network.new(city)
    for plainer in [Trip { ..trip, passes: [] }, Trip { ..trip, rider: :adult }] {
      if outcome(network, plainer) is :quoted(most) {
        expect fares.price(network, trip).total <= most.total
      }
    }
  })
}

test "neither one more pass nor a longer one makes a trip dearer, or gets it refused" (seed: u64) {
  for_each_trip(seed, (city, trip) => {
    network = Network.new(city)
    for at in 0..trip.passes.size {
      var fewer = copy trip, shorter = copy trip
      _ = fewer.passes.remove(at)
      for edit part in shorter.passes[at].route {
        part.to = moves(must_get(city.lines, part.line), part.from, part.to)[0].1
      }

      for plainer in [fewer, shorter] {
        if outcome(network, plainer) is :quoted(most) {
          expect fares.price(network, trip).total <= most.total
        }
      }
    }
  })
}

test "more passes, a longer one or being a child never make a journey dearer or refused" (
  seed: u64,
) {
  var rng = random.new(seed)
  city = made_up.sparse_city(edit rng)
  network = Network.new(city)
  journey = made_up.journey_in(edit rng, city)
  var plainer: List<Journey> = [Journey { ..journey, rider: :adult }]
  for at in 0..journey.passes.size {
    var fewer = copy journey, shorter = copy journey
    _ = fewer.passes.remove(at)
    for edit part in shorter.passes[at].route {
      part.to = moves(must_get(city.lines, part.line), part.from, part.to)[0].1
    }

    plainer.extend([fewer, shorter])
  }

  for other in plainer {
    most = fares.cheapest(network, other) catch _ { continue }
    expect fares.cheapest(network, journey).quote.total <= most.quote.total
  }
}

test "a pass's leg on a line that isn't ridden changes nothing, whatever its stations" (seed: u64) {
  stations = ["a", "b", "c", "closed"]
  var rng = random.new(seed)
  for_each_trip(seed, (city, trip) => {
    unridden = city.lines.keys().filter(line => trip.route.all(leg => leg.line != line))
    var padded = copy trip
    for edit pass in padded.passes {
      for line in unridden {
        from = stations[rng.below(stations.size)]
        to = stations[rng.below(stations.size)]
        pass.route.insert(rng.below(pass.route.size + 1), PassLeg { line, from, to })
      }
    }

    network = Network.new(city)
    expect outcome(network, padded) == outcome(network, trip)
  })
}

test "changing trains at every station leaves the quote as it was" (seed: u64) {
  for_each_trip(seed, (city, trip) => {
    var route = List<Leg>()
    for leg in trip.route {
      for at, (from, to) in moves(must_get(city.lines, leg.line), leg.from, leg.to) {
        route.push(Leg { ..leg, from, to, left_gates_before: at == 0 and leg.left_gates_before })
      }
    }

    network = Network.new(city)
    expect outcome(network, Trip { ..trip, route }) == outcome(network, trip)
  })
}

fn supplements_on(network: Network, trip: Trip, route: [Leg]) -> List<Supplement> {
  fares.price(network, Trip { ..trip, route }).charges.flat_map(charge => charge.supplements)
}

// Parts of a trip that are priced together share a base fare, so its table mustn't run out.
fn with_endless_fares(city: Definition) -> Network {
  var endless = copy city
  for _, edit operator in endless.operators { operator.fares = [Band { price: 100 }] }
  Network.new(endless)
}

test "a trip pays the supplements of its part before a walk, and then those of the rest" {
  var between_expresses = 0
  for seed in 0..200 {
    for_each_trip(u64(seed), (city, trip) => {
      network = with_endless_fares(city)
      for at in 1..trip.route.size {
        (before, after) = (trip.route[..at], trip.route[at..])
        if before[at - 1].to == after[0].from { continue }
        apart = (
          supplements_on(network, trip, before) + supplements_on(network, trip, after)
        ) catch _ {
          continue
        }

        expect supplements_on(network, trip, trip.route) == apart
        if after[0].express is not none and after[0].express == before[at - 1].express {
          between_expresses += 1
        }
      }
    })
  }

  expect between_expresses >= 30
}

test "out and back pays the supplements of the way out, and then those of the way back" (
  seed: u64,
) {
  for_each_trip(seed, (city, trip) => {
    network = with_endless_fares(city)
    back = trip.route.reversed().map(leg => Leg { ..leg, from: leg.to, to: leg.from })
    apart = (
      supplements_on(network, trip, trip.route) + supplements_on(network, trip, back)
    ) catch _ {
      return
    }

    expect supplements_on(network, trip, trip.route + back) == apart
  })
}

test "no special makes a trip dearer" {
  for seed in 0..100 {
    for_each_trip(u64(seed), (city, trip) => {
      :quoted(offered) = outcome(Network.new(city), trip) else return
      for name in offered.portions.keys() {
        for at in 0..must_get(city.operators, name).short_hops.size {
          var without = copy city
          edit operator = without.operators.get(name) else panic("no such name")
          _ = operator.short_hops.remove(at)
          expect offered.total <= fares.price(Network.new(without), trip).total
        }
      }
    })
  }
}
