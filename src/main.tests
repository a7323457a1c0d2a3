// These tests run the real main on a simulated machine.
import fares { Leg }
import json
import server/scenarios { CommandResult, run_command, start_command }
import ./tests/helpers {
  across_town, altered, city_json, flat_fares_json, for_child, journey_between, leg, pass_for,
  seagull, trip_on,
}

const across_town_json: Str = embed "../examples/across-town.json"
const commute_json: Str = embed "../examples/commute.json"
const to_college_json: Str = embed "../examples/journey.json"

// Runs the command beside two files: `city` has the network, and `trip` the trip across town.
fn run_fares(arguments: Str, input: Str = "", network: Str = city_json) -> CommandResult {
  var answer = CommandResult {}
  scenarios.run(main, autostart: false, files: [("trip", across_town_json)], () => {
    scenarios.write_file("city", network)
    answer = run_command(arguments, input)
  })

  answer
}

fn run_trip(trip: Trip, network: Str = city_json) -> CommandResult {
  run_fares("city -", json.encode(trip), network)
}

fn run_journey(journey: Journey, network: Str = city_json) -> CommandResult {
  run_fares("--cheapest city -", json.encode(journey), network)
}

fn success(stdout: Str) -> CommandResult { CommandResult { stdout } }

fn failure(exit_code: u8, message: Str) -> CommandResult {
  CommandResult { exit_code, stderr: "fares: {message}\n" }
}

test "a receipt shows each ride, the fare and the portions" with scenarios {
  expected = """
    Coast: Harbor to Westgate
      base fare for 22 km        310
      transfer discount          -20

    Metro: Westgate to Eastgate
      base fare for 9 km         210
      transfer discount          -40

    Hill: Eastgate to College
      base fare for 9.9 km       330
      transfer discount          -40

    Fare                         750
      to Coast                   290
      to Metro                   170
      to Hill                    290

    """
  expect run_fares("city trip") == success(expected)
  expect run_fares("city -", across_town_json) == success(expected)
}

test "a receipt shows each step that priced a ride" with scenarios {
  expected = """
    Coast: Harbor to Westgate
      base fare for 22 km            310
      transfer discount              -20
      Seagull supplement for 22 km   400
      child reduction               -350

    Metro: Westgate to Eastgate
      pass covers 5.7 km               0
      One Stop special for 3.3 km    130
      transfer discount              -40
      child reduction                -40

    Hill: Eastgate to College
      base fare for 9.9 km           330
      transfer discount              -40
      child reduction               -145

    Fare                             535
      to Coast                       340
      to Metro                        50
      to Hill                        145

    """
  expect run_fares("city -", commute_json) == success(expected)
}

test "a receipt tells a covered ride from one whose fare is 0" with scenarios {
  expected = """
    Coast: Harbor to Westgate
      pass covers 22 km            0

    Metro: Westgate to Market
      One Stop special for 2.1 km  0

    Fare                           0
      to Coast                     0
      to Metro                     0

    """
  trip = """
    \{
      "date": "2027-01-07",
      "route": [
        \{"line": "Shore", "from": "Harbor", "to": "Westgate"},
        \{"line": "Red", "from": "Westgate", "to": "Market"}
      ],
      "passes": [\{
        "first_day": "2027-01-07", "last_day": "2027-01-07",
        "route": [\{"line": "Shore", "from": "Harbor", "to": "Westgate"}]
      }]
    }
    """
  free = altered(city_json, `"price": 130`, `"price": 0`)
  expect run_fares("city -", trip, free) == success(expected)
}

test "a pass for all of a ride leaves the discounts on the rides beside it" with scenarios {
  expected = """
    Coast: Harbor to Westgate
      base fare for 22 km         310
      transfer discount          -120

    Metro: Westgate to Eastgate
      pass covers 9 km              0

    Hill: Eastgate to College
      base fare for 9.9 km        330
      transfer discount           -40

    Fare                          480
      to Coast                    190
      to Metro                      0
      to Hill                     290

    """
  generous = altered(city_json, `"Coast": 20`, `"Coast": 120`)
  trip = trip_on(across_town(), [pass_for("Red", "Westgate", "Eastgate")])
  expect run_trip(trip, generous) == success(expected)
}

test "a child gets the discounts beside a ride that two passes cover between them" with scenarios {
  expected = """
    Coast: Harbor to Westgate
      base fare for 22 km         310
      transfer discount           -20
      child reduction            -150

    Metro: Westgate to Eastgate
      pass covers 9 km              0

    Hill: Eastgate to College
      base fare for 9.9 km        330
      transfer discount           -40
      child reduction            -145

    Fare                          285
      to Coast                    140
      to Metro                      0
      to Hill                     145

    """
  passes = [pass_for("Red", "Westgate", "Museum"), pass_for("Red", "Eastgate", "Museum")]
  trip = for_child(trip_on(across_town(), passes))
  expect run_trip(trip) == success(expected)
}

test "a closed station on a pass stops only the trips on its line" with scenarios {
  expected = """
    Coast: Harbor to Westgate
      pass covers 13.6 km        0
      base fare for 8.4 km     230

    Fare                       230
      to Coast                 230

    """
  var pass = pass_for("Ridge", "Eastgate", "Old Quarry")
  refused = failure(1, "Old Quarry isn't on the line Ridge")
  expect run_trip(trip_on(across_town(), [pass])) == refused

  pass.route += pass_for("Shore", "Dunes", "Westgate").route
  trip = trip_on([leg("Shore", "Harbor", "Westgate")], [pass])
  expect run_trip(trip) == success(expected)
}

test "out and back on an express is one ride with two supplements" with scenarios {
  expected = """
    Coast: Harbor to Harbor
      base fare for 16.8 km          310
      Seagull supplement for 8.4 km  250
      Seagull supplement for 8.4 km  250

    Fare                             810
      to Coast                       810

    """
  trip = trip_on([seagull("Harbor", "Dunes"), seagull("Dunes", "Harbor")])
  expect run_trip(trip) == success(expected)
}

test "out and back on an express is priced if each way is within its table" with scenarios {
  expected = """
    Coast: Harbor to Harbor
      base fare for 39.2 km           450
      Seagull supplement for 19.6 km  250
      Seagull supplement for 19.6 km  250

    Fare                              950
      to Coast                        950

    """
  route = [seagull("Harbor", "Dunes"), seagull("Dunes", "Canal"), seagull("Canal", "Harbor")]
  expect run_trip(trip_on(route)) == success(expected)
}

test "two expresses with a walk between them are one ride with two supplements" with scenarios {
  expected = """
    Coast: Harbor to Westgate
      base fare for 17.5 km           310
      Seagull supplement for 15.1 km  250
      Seagull supplement for 2.4 km   250

    Fare                              810
      to Coast                        810

    """
  network = altered(city_json, `"North Square"]]`, `"North Square"], ["Saltworks", "Canal"]]`)
  trip = trip_on([seagull("Harbor", "Saltworks"), seagull("Canal", "Westgate")])
  expect run_trip(trip, network) == success(expected)
}

test "a discount may be at an interchange, but not where its operators don't meet" with scenarios {
  expected = """
    Hill: College to North Square
      base fare for 7.3 km         250
      transfer discount            -40

    Metro: Northgate to Stadium
      base fare for 7.4 km         210
      transfer discount            -30

    Fare                           390
      to Hill                      210
      to Metro                     180

    """
  trip = trip_on([leg("Ridge", "College", "North Square"), leg("Blue", "Northgate", "Stadium")])
  at_interchange = altered(city_json, `["Eastgate"]`, `["Northgate"]`)
  expect run_trip(trip, at_interchange) == success(expected)

  misplaced = altered(city_json, `["Eastgate"]`, `["Eastgate", "Museum"]`)
  expect run_trip(trip_on(across_town()), misplaced) == failure(
    2,
    "can't read the network: transfer discount 2: Metro and Hill don't meet at Museum",
  )
}

test "a quote can be printed as JSON" with scenarios {
  quote = json.parse(run_fares("--json city trip").stdout)
  expect quote.at("total").int() == 750
  expect quote.at("portions").at("Metro").int() == 170
  expect quote.at("charges").item(2).at("base").at("charged_km").float() == 9.9
}

test "the JSON has each step that priced a ride" with scenarios {
  expected = """
    \{
      "total": 535,
      "portions": \{"Coast": 340, "Metro": 50, "Hill": 145},
      "charges": [
        \{
          "operator": "Coast", "from": "Harbor", "to": "Westgate",
          "base": \{"covered_km": 0.000, "charged_km": 22.000, "price": 310},
          "discount": 20,
          "supplements": [\{"express": "Seagull", "km": 22.000, "price": 400}],
          "child_reduction": 350, "amount": 340
        },
        \{
          "operator": "Metro", "from": "Westgate", "to": "Eastgate",
          "base": \{"covered_km": 5.700, "charged_km": 3.300, "short_hop": "One Stop", "price": 130},
          "discount": 40, "supplements": [], "child_reduction": 40, "amount": 50
        },
        \{
          "operator": "Hill", "from": "Eastgate", "to": "College",
          "base": \{"covered_km": 0.000, "charged_km": 9.900, "price": 330},
          "discount": 40, "supplements": [], "child_reduction": 145, "amount": 145
        }
      ]
    }
    """
  expect run_fares("--json city -", commute_json) == success(json.pretty(expected) + "\n")
}

test "a trip that can't be priced exits with 1" with scenarios {
  expect run_fares("city -", altered(across_town_json, "College", "Colege"))
    == failure(1, "Colege isn't on the line Ridge")
}

test "input that can't be read exits with 2" with scenarios {
  expect run_fares("town trip")
    == failure(2, `can't read the network: "town": no such file or folder`)
  expect run_fares("city errand")
    == failure(2, `can't read the trip: "errand": no such file or folder`)
  expect run_fares("city -", `{"route": 1}`)
    == failure(2, `can't read the trip: "route": must be a list`)

  falling = altered(city_json, `"price": 450`, `"price": 45`)
  expect run_fares("city trip", network: falling) == failure(
    2,
    `can't read the network: "operators.Coast.fares": `
      + "each band must reach further than the one before, and cost no less",
  )
  expect run_fares("city -", altered(commute_json, "2027-03-31", "2026-03-31"))
    == failure(2, `can't read the trip: "passes[0]": can't end before it starts`)
  expect run_fares("city").exit_code == 2
}

test "a misspelled field of a trip is refused, and not skipped" with scenarios {
  (field, typo, place, line) = each(
    ("passes", "pases", "pases", 9),
    ("rider", "ryder", "ryder", 3),
    ("express", "expres", "route[0].expres", 5),
  )
  reason = "line {line}: {typo} isn't allowed here. Did you mean {field}?"
  expect run_fares("city -", altered(commute_json, field, typo))
    == failure(2, "can't read the trip: \"{place}\": {reason}")
}

test "output that's lost exits with 3" with scenarios {
  arguments = each("city -", "--json city -")
  scenarios.run(main, autostart: false, files: [("city", city_json)], () => {
    command = start_command(arguments, has_piped_output: true)
    command.close_output()
    command.type_text(across_town_json)
    command.close_input()
    expect command.wait_for_exit(1s) == 3
    expect command.stderr() == "fares: the output was lost: \"standard output\": it's closed\n"
  })
}

test "a journey's legs come before its receipt" with scenarios {
  expected = """
    Take Shore from Harbor to Westgate
    Take Red from Westgate to Central
    Take Blue from Central to Northgate
    Take Ridge from North Square to College

    Coast: Harbor to Westgate
      base fare for 22 km          310
      transfer discount            -20

    Metro: Westgate to Northgate
      base fare for 8.7 km         210
      transfer discount            -10

    Hill: North Square to College
      base fare for 7.3 km         250

    Fare                           740
      to Coast                     290
      to Metro                     200
      to Hill                      250

    """
  expect run_fares("--cheapest city -", to_college_json) == success(expected)
}

test "a line break in a name doesn't split a leg's line" with scenarios {
  odd = altered(city_json, "Shore", `Sh\nore`)
  printed = run_fares("--cheapest city -", to_college_json, odd).stdout
  expect printed.lines()[0] == "Take Sh\u{fffd}ore from Harbor to Westgate"
}

test "a journey's JSON is its trip's, with the route first" with scenarios {
  route = `[{"line": "Shore", "from": "Harbor", "to": "Westgate"},`
    + `{"line": "Red", "from": "Westgate", "to": "Eastgate"},`
    + `{"line": "Ridge", "from": "Eastgate", "to": "College"}]`
  journey = json.encode(Journey { ..journey_between("Harbor", "College"), max_changes: 2 })
  quote = run_fares("--json city -", `{"date": "2027-01-07", "route": ` + route + "}")
  expected = json.pretty(`{"route": ` + route + "," + quote.stdout.trim_prefix(`{`)) + "\n"
  expect run_fares("--cheapest --json city -", journey) == success(expected)
}

test "a journey that's refused exits with 1" with scenarios {
  (journey, reason) = each(
    (
      journey_between("Central", "Summit", [pass_for("Blue", "Central", "Nortgate")]),
      "Nortgate isn't on the line Blue",
    ),
    (
      Journey { ..journey_between("Harbor", "College"), max_changes: 1 },
      "no route from Harbor to College with at most 1 change",
    ),
  )
  expect run_journey(journey) == failure(1, reason)
}

test "a journey beyond a fare table is refused with its first route's reason" with scenarios {
  (from, km) = each(("Orchard", "12.2"), ("Central", "13.7"))
  network = altered(city_json, ",\n        " + `{"up_to_km": 20, "price": 330}`, "")
  expect run_journey(journey_between(from, "Summit"), network)
    == failure(1, "no route from {from} to Summit can be priced: Hill has no price for {km} km")
}

test "a station with a space after its name gets the network refused" with scenarios {
  spaced = altered(city_json, `{"Eastgate": 0`, `{"Eastgate ": 0`)
  network =
    altered(spaced, `{"Metro": 30, "Hill": 40}, "at": ["Eastgate"]`, `{"Metro": 0, "Hill": 0}`)
  expect run_journey(journey_between("Eastgate", "Orchard"), network)
    == failure(2, `can't read the network: line Ridge: "Eastgate " begins or ends with white space`)
}

test "a trip isn't read as a journey, nor a journey as a trip" with scenarios {
  expect run_fares("--cheapest city trip") == failure(
    2,
    `can't read the journey: "route": line 3: the name at column 3 isn't allowed here`,
  )
  expect run_fares("city -", to_college_json).exit_code == 2
}

test "a flat fare shows as a child reduction, on a trip or a journey" with scenarios {
  expected = """
    Coast: Harbor to Westgate
      base fare for 22 km         310
      transfer discount           -20
      child reduction            -150

    Metro: Westgate to Eastgate
      base fare for 9 km          210
      transfer discount           -40
      child reduction             -80

    Hill: Eastgate to College
      base fare for 9.9 km        330
      transfer discount           -40
      child reduction            -190

    Fare                          330
      to Coast                    140
      to Metro                     90
      to Hill                     100

    """
  network = flat_fares_json([("Hill", 100)])
  expect run_trip(for_child(trip_on(across_town())), network) == success(expected)

  legs = """
    Take Shore from Harbor to Westgate
    Take Red from Westgate to Eastgate
    Take Ridge from Eastgate to College
    """
  journey = Journey { ..journey_between("Harbor", "College"), rider: :child }
  expect run_journey(journey, network) == success("{legs}\n\n{expected}")
}

test "leaving the gates starts a new flat fare, and changing trains doesn't" with scenarios {
  expected = """
    Metro: Westgate to Library
      base fare for 6.3 km          210
      child reduction              -115

    Metro: Library to Northgate
      One Stop special for 2.4 km   130
      child reduction               -35

    Fare                            190
      to Metro                      190

    """
  trip = for_child(trip_on([
    leg("Red", "Westgate", "Central"),
    leg("Blue", "Central", "Library"),
    Leg { ..leg("Blue", "Library", "Northgate"), left_gates_before: true },
  ]))
  network = flat_fares_json([("Metro", 95)])
  expect run_trip(trip, network) == success(expected)
}

test "the JSON for a flat fare has the adult's steps" with scenarios {
  expected = """
    \{
      "total": 220,
      "portions": \{"Coast": 220},
      "charges": [\{
        "operator": "Coast", "from": "Harbor", "to": "Canal",
        "base": \{"covered_km": 0.000, "charged_km": 19.600, "price": 310},
        "discount": 0,
        "supplements": [\{"express": "Seagull", "km": 19.600, "price": 250}],
        "child_reduction": 340, "amount": 220
      }]
    }
    """
  trip = json.encode(for_child(trip_on([seagull("Harbor", "Canal")])))
  network = flat_fares_json([("Coast", 100)])
  expect run_fares("--json city -", trip, network) == success(json.pretty(expected) + "\n")
}

test "a flat fare may be 0, and a pass for part of the ride doesn't lower one" with scenarios {
  expected = """
    Coast: Harbor to Westgate
      base fare for 22 km         310
      transfer discount           -20
      child reduction            -290

    Metro: Westgate to Eastgate
      pass covers 2.4 km            0
      base fare for 6.6 km        210
      transfer discount           -10
      child reduction            -150

    Fare                           50
      to Coast                      0
      to Metro                     50

    """
  network = flat_fares_json([("Coast", 0), ("Metro", 50)])
  trip = for_child(trip_on(across_town()[..2], [pass_for("Red", "Market", "Central")]))
  expect run_trip(trip, network) == success(expected)
}

test "flat fares leave an adult's receipt as it was" with scenarios {
  flat = flat_fares_json([("Coast", 100), ("Metro", 50), ("Hill", 100)])
  expect run_fares("city trip", network: flat) == run_fares("city trip")
}

test "a ride beyond its table is refused despite a flat fare, as is a negative one" with scenarios {
  trip = for_child(trip_on([leg("Ridge", "Eastgate", "Summit"), leg("Ridge", "Summit", "College")]))
  expect run_trip(trip, flat_fares_json([("Hill", 100)]))
    == failure(1, "Hill has no price for 22.7 km")
  expect run_trip(for_child(trip_on(across_town())), flat_fares_json([("Hill", -1)]))
    == failure(2, `can't read the network: "operators.Hill.child_flat_fare": can't be negative`)
}
