// What the command prints where a child pays a flat fare.
import fares { Journey, Leg }
import json
import server/scenarios
import ../main { failure, run_fares, run_journey, run_trip, success }
import ./helpers {
  across_town, flat_fares_json, for_child, journey_between, leg, pass_for, seagull, trip_on,
}

test "a flat fare shows as a child reduction, on a trip or a journey" with scenarios {
  expected = """
    Coast: Harbor to Westgate
      base fare for 22 km         310
      transfer discount           -20
      child reduction            -150

    Metro: Westgate to Eastgate
      base fare for 9 km          210
      transfer discount           -40
      child reduction             -80

    Hill: Eastgate to College
      base fare for 9.9 km        330
      transfer discount           -40
      child reduction            -190

    Fare                          330
      to Coast                    140
      to Metro                     90
      to Hill                     100

    """
  network = flat_fares_json([("Hill", 100)])
  expect run_trip(for_child(trip_on(across_town())), network) == success(expected)

  legs = """
    Take Shore from Harbor to Westgate
    Take Red from Westgate to Eastgate
    Take Ridge from Eastgate to College
    """
  journey = Journey { ..journey_between("Harbor", "College"), rider: :child }
  expect run_journey(journey, network) == success("{legs}\n\n{expected}")
}

test "the JSON for a flat fare has the adult's steps" with scenarios {
  expected = """
    \{
      "total": 220,
      "portions": \{"Coast": 220},
      "charges": [\{
        "operator": "Coast", "from": "Harbor", "to": "Canal",
        "base": \{"covered_km": 0.000, "charged_km": 19.600, "price": 310},
        "discount": 0,
        "supplements": [\{"express": "Seagull", "km": 19.600, "price": 250}],
        "child_reduction": 340, "amount": 220
      }]
    }
    """
  trip = json.encode(for_child(trip_on([seagull("Harbor", "Canal")])))
  network = flat_fares_json([("Coast", 100)])
  expect run_fares("--json city -", trip, network) == success(json.pretty(expected) + "\n")
}

test "leaving the gates starts a new flat fare, and changing trains doesn't" with scenarios {
  expected = """
    Metro: Westgate to Library
      base fare for 6.3 km          210
      child reduction              -115

    Metro: Library to Northgate
      One Stop special for 2.4 km   130
      child reduction               -35

    Fare                            190
      to Metro                      190

    """
  trip = for_child(trip_on([
    leg("Red", "Westgate", "Central"),
    leg("Blue", "Central", "Library"),
    Leg { ..leg("Blue", "Library", "Northgate"), left_gates_before: true },
  ]))
  network = flat_fares_json([("Metro", 95)])
  expect run_trip(trip, network) == success(expected)
}

test "a flat fare may be 0, and a pass for part of the ride doesn't lower one" with scenarios {
  expected = """
    Coast: Harbor to Westgate
      base fare for 22 km         310
      transfer discount           -20
      child reduction            -290

    Metro: Westgate to Eastgate
      pass covers 2.4 km            0
      base fare for 6.6 km        210
      transfer discount           -10
      child reduction            -150

    Fare                           50
      to Coast                      0
      to Metro                     50

    """
  network = flat_fares_json([("Coast", 0), ("Metro", 50)])
  trip = for_child(trip_on(across_town()[..2], [pass_for("Red", "Market", "Central")]))
  expect run_trip(trip, network) == success(expected)
}

test "flat fares leave an adult's receipt as it was" with scenarios {
  flat = flat_fares_json([("Coast", 100), ("Metro", 50), ("Hill", 100)])
  expect run_fares("city trip", network: flat) == run_fares("city trip")
}

test "a ride beyond its table is refused despite a flat fare, as is a negative one" with scenarios {
  trip = for_child(trip_on([leg("Ridge", "Eastgate", "Summit"), leg("Ridge", "Summit", "College")]))
  expect run_trip(trip, flat_fares_json([("Hill", 100)]))
    == failure(1, "Hill has no price for 22.7 km")
  expect run_trip(for_child(trip_on(across_town())), flat_fares_json([("Hill", -1)]))
    == failure(2, `can't read the network: "operators.Hill.child_flat_fare": can't be negative`)
}
