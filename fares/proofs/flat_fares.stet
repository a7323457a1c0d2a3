// Proves that a child's flat fare is paid once, and changes nobody else's fare.
part of fares

// However often the child changes among one operator's trains, inside the gates.
pub proof fn changing_trains_costs_one_flat_fare(
  network: Network,
  trip: Trip,
  name: Text,
  flat_fare: Money,
) {
  require trip.rider == :child, network.find_operator(name)?.child_flat_fare == flat_fare
  require every leg in trip.route { network.line(leg.line)?.operator == name }
  require every at in 1..trip.route.size { not trip.route[at].left_gates_before }

  claim if price(network, trip) returns quoted {
    quoted.charges.size == 1
      and quoted.total <= flat_fare + quoted.charges[0].supplements.sum(extra => extra.price)
  }

  prove every count in 0..=trip.route.size {
    route.fares_started(network, trip.route[..count]) == min(count, 1)
  }
}

// Adding, changing or removing one leaves alone an adult's rides, those with other operators, and
// those that passes cover in full.
pub proof fn a_flat_fare_changes_no_other_fare(
  one: Network,
  other: Network,
  name: Text,
  trip: Trip,
) {
  require one.differs_only_in_flat_fare(other, name)

  claim if trip.rider == :adult and price(one, trip) returns _ { not (price(other, trip) fails) }
  claim if price(one, trip) returns before and price(other, trip) returns after {
    are_the_same_elsewhere(name, trip.rider, before.charges, after.charges)
  }

  prove (Cover.of_trip(one, trip) fails) == (Cover.of_trip(other, trip) fails)

  if route.rides(one, trip.route) returns rides and Cover.of_trip(one, trip) returns cover {
    prove if route.rides(other, trip.route) returns same { same == rides }
    prove if Cover.of_trip(other, trip) returns same { same == cover }
    other_rides_cost_the_same(one, other, name, rides, trip.rider, cover)
  }
}

// Each ride pays the same operator the same amount, unless the flat fare of `name` is due on it.
spec fn are_the_same_elsewhere(
  name: Text,
  rider: Rider,
  before: [Charge],
  after: [Charge],
) -> Bool {
  after.size == before.size and every at, priced in before {
    after[at].operator == priced.operator
      and (after[at].amount == priced.amount or owes_flat_fare(name, rider, priced))
  }
}

spec fn owes_flat_fare(name: Text, rider: Rider, priced: Charge) -> Bool {
  rider == :child and priced.operator == name and priced.base.charged_km > 0
}

proof fn other_rides_cost_the_same(
  one: Network,
  other: Network,
  name: Text,
  rides: [Ride],
  rider: Rider,
  cover: Cover,
) {
  require one.differs_only_in_flat_fare(other, name)
  require every ride in rides { route.is_one_ride(one, ride) }

  claim if rider == :adult and quote_for(one, rides, rider, cover) returns _ {
    not (quote_for(other, rides, rider, cover) fails)
  }

  claim if quote_for(one, rides, rider, cover) returns before
      and quote_for(other, rides, rider, cover) returns after {
    are_the_same_elsewhere(name, rider, before.charges, after.charges)
  }

  if charges_for(one, rides, rider, cover) returns before {
    prove every at in 0..rides.size { can_be_charged_at(other, rides, cover, at) }

    if charges_for(other, rides, rider, cover) returns after {
      prove every at in 0..rides.size {
        after[at].amount == before[at].amount or owes_flat_fare(name, rider, before[at])
      } by {
        rides_take_the_same_steps(one, other, name, rides, cover, at)
        no_distance_has_no_base_fare(one, rides[at], cover)
      }

      prove if rider == :adult {
        after.sum(priced => priced.amount) == before.sum(priced => priced.amount)
      }
    }
  }
}

proof fn rides_take_the_same_steps(
  one: Network,
  other: Network,
  name: Text,
  rides: [Ride],
  cover: Cover,
  at: Size,
) {
  require one.differs_only_in_flat_fare(other, name), at < rides.size

  spec ride = rides[at]

  claim full_fare_under(one, ride, cover) == full_fare_under(other, ride, cover)
  claim express.total(one, ride) == express.total(other, ride)
  claim if base_fare.new(one, ride, cover) returns first
      and base_fare.new(other, ride, cover) returns second {
    first == second
  }

  claim if transfers.offer(one, rides, at) returns first
      and transfers.offer(other, rides, at) returns second {
    first == second
  }
}

// Stations are apart, so a ride with no distance to charge is covered in full.
proof fn no_distance_has_no_base_fare(network: Network, ride: Ride, cover: Cover) {
  require route.is_one_ride(network, ride)

  claim if base_fare.new(network, ride, cover) returns base and base.charged_km == 0 {
    base.price == 0
  }

  prove every traced in ride.legs {
    every section in traced.sections { section.km() > 0 }
  }

  prove every section in ride.sections() { section.km() > 0 }
}
