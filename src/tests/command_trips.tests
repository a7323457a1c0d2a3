// What the command prints for a trip.
import fares { Leg, Pass, PassLeg, Trip }
import json
import time { Date }
import server/scenarios
import ../main { failure, run_fares, run_trip, success }
import ./helpers {
  across_town, across_town_json, altered, city_json, commute_json, for_child, january, leg,
  pass_for, seagull, trip_on,
}

test "a receipt shows each ride, the fare and the portions" with scenarios {
  expected = """
    Coast: Harbor to Westgate
      base fare for 22 km        310
      transfer discount          -20

    Metro: Westgate to Eastgate
      base fare for 9 km         210
      transfer discount          -40

    Hill: Eastgate to College
      base fare for 9.9 km       330
      transfer discount          -40

    Fare                         750
      to Coast                   290
      to Metro                   170
      to Hill                    290

    """
  expect run_fares("city trip") == success(expected)
  expect run_fares("city -", across_town_json) == success(expected)
}

test "a receipt shows each step that priced a ride" with scenarios {
  expected = """
    Coast: Harbor to Westgate
      base fare for 22 km            310
      transfer discount              -20
      Seagull supplement for 22 km   400
      child reduction               -350

    Metro: Westgate to Eastgate
      pass covers 5.7 km               0
      One Stop special for 3.3 km    130
      transfer discount              -40
      child reduction                -40

    Hill: Eastgate to College
      base fare for 9.9 km           330
      transfer discount              -40
      child reduction               -145

    Fare                             535
      to Coast                       340
      to Metro                        50
      to Hill                        145

    """
  expect run_fares("city -", commute_json) == success(expected)
}

test "a receipt tells a covered ride from one whose fare is 0" with scenarios {
  expected = """
    Coast: Harbor to Westgate
      pass covers 22 km            0

    Metro: Westgate to Market
      One Stop special for 2.1 km  0

    Fare                           0
      to Coast                     0
      to Metro                     0

    """
  trip = """
    \{
      "date": "2027-01-07",
      "route": [
        \{"line": "Shore", "from": "Harbor", "to": "Westgate"},
        \{"line": "Red", "from": "Westgate", "to": "Market"}
      ],
      "passes": [\{
        "first_day": "2027-01-07", "last_day": "2027-01-07",
        "route": [\{"line": "Shore", "from": "Harbor", "to": "Westgate"}]
      }]
    }
    """
  free = altered(city_json, `"price": 130`, `"price": 0`)
  expect run_fares("city -", trip, free) == success(expected)
}

test "a quote can be printed as JSON" with scenarios {
  quote = json.parse(run_fares("--json city trip").stdout)
  expect quote.at("total").int() == 750
  expect quote.at("portions").at("Metro").int() == 170
  expect quote.at("charges").item(2).at("base").at("charged_km").float() == 9.9
}

test "the JSON has each step that priced a ride" with scenarios {
  expected = """
    \{
      "total": 535,
      "portions": \{"Coast": 340, "Metro": 50, "Hill": 145},
      "charges": [
        \{
          "operator": "Coast", "from": "Harbor", "to": "Westgate",
          "base": \{"covered_km": 0.000, "charged_km": 22.000, "price": 310},
          "discount": 20,
          "supplements": [\{"express": "Seagull", "km": 22.000, "price": 400}],
          "child_reduction": 350, "amount": 340
        },
        \{
          "operator": "Metro", "from": "Westgate", "to": "Eastgate",
          "base": \{"covered_km": 5.700, "charged_km": 3.300, "short_hop": "One Stop", "price": 130},
          "discount": 40, "supplements": [], "child_reduction": 40, "amount": 50
        },
        \{
          "operator": "Hill", "from": "Eastgate", "to": "College",
          "base": \{"covered_km": 0.000, "charged_km": 9.900, "price": 330},
          "discount": 40, "supplements": [], "child_reduction": 145, "amount": 145
        }
      ]
    }
    """
  expect run_fares("--json city -", commute_json) == success(json.pretty(expected) + "\n")
}

test "a special covers two lines of one ride" with scenarios {
  expected = """
    Metro: Market to Library
      Downtown special for 4.2 km  110

    Fare                           110
      to Metro                     110

    """
  trip = trip_on([leg("Red", "Market", "Central"), leg("Blue", "Central", "Library")])
  expect run_trip(trip) == success(expected)
}

test "a pass counts on its last day, and isn't even checked on the next" with scenarios {
  expected = """
    Coast: Harbor to Westgate
      pass covers 11.2 km        0
      base fare for 10.8 km    230

    Fare                       230
      to Coast                 230

    """
  current = Pass {
    ..pass_for("Shore", "Canal", "Dunes"),
    first_day: Date { year: 2026, month: 12, day: 9 },
    last_day: january(8),
  }

  expired = Pass {
    first_day: Date { year: 2026, month: 10, day: 1 },
    last_day: january(7),
    route: [
      PassLeg { line: "Shore", from: "Harbor", to: "Westgate" },
      PassLeg { line: "Green", from: "Central", to: "Museum" },
    ],
  }

  trip = trip_on([leg("Shore", "Harbor", "Westgate")], [current, expired])
  expect run_trip(Trip { ..trip, date: january(8) }) == success(expected)
}

test "a closed station on a pass stops only the trips on its line" with scenarios {
  expected = """
    Coast: Harbor to Westgate
      pass covers 13.6 km        0
      base fare for 8.4 km     230

    Fare                       230
      to Coast                 230

    """
  var pass = pass_for("Ridge", "Eastgate", "Old Quarry")
  refused = failure(1, "Old Quarry isn't on the line Ridge")
  expect run_trip(trip_on(across_town(), [pass])) == refused

  pass.route += pass_for("Shore", "Dunes", "Westgate").route
  trip = trip_on([leg("Shore", "Harbor", "Westgate")], [pass])
  expect run_trip(trip) == success(expected)
}

test "a pass for all of a ride leaves the discounts on the rides beside it" with scenarios {
  expected = """
    Coast: Harbor to Westgate
      base fare for 22 km         310
      transfer discount          -120

    Metro: Westgate to Eastgate
      pass covers 9 km              0

    Hill: Eastgate to College
      base fare for 9.9 km        330
      transfer discount           -40

    Fare                          480
      to Coast                    190
      to Metro                      0
      to Hill                     290

    """
  generous = altered(city_json, `"Coast": 20`, `"Coast": 120`)
  trip = trip_on(across_town(), [pass_for("Red", "Westgate", "Eastgate")])
  expect run_trip(trip, generous) == success(expected)
}

test "a child gets the discounts beside a ride that two passes cover between them" with scenarios {
  expected = """
    Coast: Harbor to Westgate
      base fare for 22 km         310
      transfer discount           -20
      child reduction            -150

    Metro: Westgate to Eastgate
      pass covers 9 km              0

    Hill: Eastgate to College
      base fare for 9.9 km        330
      transfer discount           -40
      child reduction            -145

    Fare                          285
      to Coast                    140
      to Metro                      0
      to Hill                     145

    """
  passes = [pass_for("Red", "Westgate", "Museum"), pass_for("Red", "Eastgate", "Museum")]
  trip = for_child(trip_on(across_town(), passes))
  expect run_trip(trip) == success(expected)
}

test "the first of two equal discounts is given, even outside the gates" with scenarios {
  expected = """
    Coast: Canal to Westgate
      base fare for 2.4 km            140
      transfer discount              -140
      Seagull supplement for 2.4 km   250

    Metro: Westgate to Central
      base fare for 4.5 km            180
      transfer discount               -20

    Fare                              410
      to Coast                        250
      to Metro                        160

    """
  equal = `{"shares": {"Coast": 200, "Metro": 20}}, {"shares": {"Coast": 110, "Metro": 110}}`
  network = altered(city_json, `["Eastgate"]}`, `["Eastgate"]}, ` + equal)
  onward = Leg { ..leg("Red", "Westgate", "Central"), left_gates_before: true }
  expect run_trip(trip_on([seagull("Canal", "Westgate"), onward]), network) == success(expected)
}

test "a discount may be at an interchange, but not where its operators don't meet" with scenarios {
  expected = """
    Hill: College to North Square
      base fare for 7.3 km         250
      transfer discount            -40

    Metro: Northgate to Stadium
      base fare for 7.4 km         210
      transfer discount            -30

    Fare                           390
      to Hill                      210
      to Metro                     180

    """
  trip = trip_on([leg("Ridge", "College", "North Square"), leg("Blue", "Northgate", "Stadium")])
  at_interchange = altered(city_json, `["Eastgate"]`, `["Northgate"]`)
  expect run_trip(trip, at_interchange) == success(expected)

  misplaced = altered(city_json, `["Eastgate"]`, `["Eastgate", "Museum"]`)
  expect run_trip(trip_on(across_town()), misplaced) == failure(
    2,
    "can't read the network: transfer discount 2: Metro and Hill don't meet at Museum",
  )
}

test "out and back on an express is one ride with two supplements" with scenarios {
  expected = """
    Coast: Harbor to Harbor
      base fare for 16.8 km          310
      Seagull supplement for 8.4 km  250
      Seagull supplement for 8.4 km  250

    Fare                             810
      to Coast                       810

    """
  trip = trip_on([seagull("Harbor", "Dunes"), seagull("Dunes", "Harbor")])
  expect run_trip(trip) == success(expected)
}

test "out and back on an express is priced if each way is within its table" with scenarios {
  expected = """
    Coast: Harbor to Harbor
      base fare for 39.2 km           450
      Seagull supplement for 19.6 km  250
      Seagull supplement for 19.6 km  250

    Fare                              950
      to Coast                        950

    """
  route = [seagull("Harbor", "Dunes"), seagull("Dunes", "Canal"), seagull("Canal", "Harbor")]
  expect run_trip(trip_on(route)) == success(expected)
}

test "two expresses with a walk between them are one ride with two supplements" with scenarios {
  expected = """
    Coast: Harbor to Westgate
      base fare for 17.5 km           310
      Seagull supplement for 15.1 km  250
      Seagull supplement for 2.4 km   250

    Fare                              810
      to Coast                        810

    """
  network = altered(city_json, `"North Square"]]`, `"North Square"], ["Saltworks", "Canal"]]`)
  trip = trip_on([seagull("Harbor", "Saltworks"), seagull("Canal", "Westgate")])
  expect run_trip(trip, network) == success(expected)
}
