// What the command prints for a journey.
import fares { Journey }
import json
import server/scenarios
import ../main { failure, run_fares, run_journey, success }
import ./helpers { altered, city_json, journey_between, pass_for, to_college_json }

test "a journey's legs come before its receipt" with scenarios {
  expected = """
    Take Shore from Harbor to Westgate
    Take Red from Westgate to Central
    Take Blue from Central to Northgate
    Take Ridge from North Square to College

    Coast: Harbor to Westgate
      base fare for 22 km          310
      transfer discount            -20

    Metro: Westgate to Northgate
      base fare for 8.7 km         210
      transfer discount            -10

    Hill: North Square to College
      base fare for 7.3 km         250

    Fare                           740
      to Coast                     290
      to Metro                     200
      to Hill                      250

    """
  expect run_fares("--cheapest city -", to_college_json) == success(expected)
}

test "a line break in a name doesn't split a leg's line" with scenarios {
  odd = altered(city_json, "Shore", `Sh\nore`)
  printed = run_fares("--cheapest city -", to_college_json, odd).stdout
  expect printed.lines()[0] == "Take Sh\u{fffd}ore from Harbor to Westgate"
}

test "a journey's JSON is its trip's, with the route first" with scenarios {
  route = `[{"line": "Shore", "from": "Harbor", "to": "Westgate"},`
    + `{"line": "Red", "from": "Westgate", "to": "Eastgate"},`
    + `{"line": "Ridge", "from": "Eastgate", "to": "College"}]`
  journey = json.encode(Journey { ..journey_between("Harbor", "College"), max_changes: 2 })
  quote = run_fares("--json city -", `{"date": "2027-01-07", "route": ` + route + "}")
  expected = json.pretty(`{"route": ` + route + "," + quote.stdout.trim_prefix(`{`)) + "\n"
  expect run_fares("--cheapest --json city -", journey) == success(expected)
}

test "a journey goes the long way round on a pass, to earn a discount" with scenarios {
  expected = """
    Take Blue from Northgate to Central
    Take Red from Central to Eastgate
    Take Ridge from Eastgate to Summit

    Metro: Northgate to Eastgate
      pass covers 8.7 km            0

    Hill: Eastgate to Summit
      base fare for 16.3 km       330
      transfer discount           -40

    Fare                          290
      to Metro                      0
      to Hill                     290

    """
  var pass = pass_for("Blue", "Northgate", "Central")
  pass.route += pass_for("Red", "Central", "Eastgate").route
  expect run_journey(journey_between("Northgate", "Summit", [pass])) == success(expected)
}

test "a journey that needs no train is told so, even if its pass is faulty" with scenarios {
  journey = journey_between("Northgate", "North Square", [pass_for("Green", "Central", "Museum")])
  expect run_journey(journey) == failure(1, "no train is needed from Northgate to North Square")
}

test "a journey beyond a fare table is refused with its first route's reason" with scenarios {
  (from, km) = each(("Orchard", "12.2"), ("Central", "13.7"))
  network = altered(city_json, ",\n        " + `{"up_to_km": 20, "price": 330}`, "")
  expect run_journey(journey_between(from, "Summit"), network)
    == failure(1, "no route from {from} to Summit can be priced: Hill has no price for {km} km")
}
