// Imports the library by name, and so sees only what another project would.
import fares {
  Band, BaseFare, Charge, Definition, Express, Line, Leg, Network, NetworkError, Operator, Pass,
  PassLeg, Refusal, Rounding, ShortHop, Supplement, TransferDiscount, Trip,
}
import time { Date }

const today = Date { year: 2027, month: 1, day: 7 }

fn valley() -> Definition {
  rail = Operator {
    fares: [Band { up_to_km: 10, price: 200 }, Band { price: 300 }],
    expresses: Map.of_pairs([
      ("Swift", Express { lines: ["Main"], supplements: [Band { price: 90 }] }),
    ]),
    child_rounding: Rounding { step: 10, direction: :up },
  }

  tram = Operator {
    fares: [Band { price: 150 }],
    short_hops: [ShortHop { name: "Hop", up_to_stops: 1, price: 100 }],
  }

  Definition {
    operators: Map.of_pairs([("Rail", rail), ("Tram", tram)]),
    lines: Map.of_pairs([
      (
        "Main",
        Line { operator: "Rail", stations: Map.of_pairs([("Mill", 0), ("Ford", 4), ("Town", 12)]) },
      ),
      ("Spur", Line { operator: "Tram", stations: Map.of_pairs([("Town", 0), ("Park", 1)]) }),
    ]),
    transfer_discounts: [TransferDiscount { shares: Map.of_pairs([("Rail", 20), ("Tram", 10)]) }],
  }
}

test "a caller can build a network and a trip in code, and read each step of the quote" {
  covered = PassLeg { line: "Main", from: "Mill", to: "Ford" }
  trip = Trip {
    date: today,
    rider: :child,
    route: [
      Leg { line: "Main", from: "Mill", to: "Town", express: "Swift" },
      Leg { line: "Spur", from: "Town", to: "Park" },
    ],
    passes: [Pass { first_day: today, last_day: today, route: [covered] }],
  }

  quote = fares.price(Network.new(valley()), trip)
  expect quote.total == 185
  expect quote.portions == Map.of_pairs([("Rail", 140), ("Tram", 45)])
  expect quote.charges[0] == Charge {
    operator: "Rail",
    from: "Mill",
    to: "Town",
    base: BaseFare { covered_km: 4, charged_km: 8, price: 200 },
    discount: 20,
    supplements: [Supplement { express: "Swift", km: 12, price: 90 }],
    child_reduction: 130,
    amount: 140,
  }
}

test "a caller can give an operator a flat fare for children" {
  var definition = valley()
  definition.operators["Tram"] = Operator { fares: [Band { price: 150 }], child_flat_fare: 60 }
  trip = Trip {
    date: today,
    rider: :child,
    route: [Leg { line: "Spur", from: "Town", to: "Park" }],
  }

  expect fares.price(Network.new(definition), trip).total == 60
}

test "a caller can tell why a network or a trip was refused" {
  expect Network.new(Definition { ..valley(), operators: Map() }) fails NetworkError {
    place: "line Main",
    flaw: :unknown_operator("Rail"),
  }

  expect fares.price(Network.new(valley()), Trip {
    date: today,
    route: [],
  }) fails Refusal.empty_route
}
