import ../tests/helpers { city, city_with, journey_between }

// Each route that begins with `start`, as in "Red Central-Eastgate, Ridge Eastgate-Summit".
fn Planner.routes_after(self, start: [Leg]) -> List<Text> {
  var found = List<Text>()
  for next in @next_legs(start) {
    route = start + [next]
    if @arrives(next) {
      found.push(route.map(leg => "{leg.line} {leg.from}-{leg.to}").join(", "))
    }

    found.append(@routes_after(route))
  }

  found
}

fn routes(network: Network, from: Str, to: Str, max_changes: journey.Changes = 5) -> List<Text> {
  indexed = Atlas.new(network)
  asked = Journey { ..journey_between(from, to), max_changes }
  Planner.new(indexed, asked).routes_after([]).sorted()
}

test "a route has at most one more leg than the limit on changes" {
  by_eastgate = "Shore Harbor-Westgate, Red Westgate-Eastgate, Ridge Eastgate-College"
  by_northgate = "Shore Harbor-Westgate, Red Westgate-Central, Blue Central-Northgate, "
    + "Ridge North Square-College"
  expect routes(city(), "Harbor", "College", 1) == []
  expect routes(city(), "Harbor", "College", 2) == [by_eastgate]
  expect routes(city(), "Harbor", "College", each(3, 5)) == [by_northgate, by_eastgate]
}

test "a route can start or end with a walk, but never passes through either end of its journey" {
  // Going round by Eastgate passes North Square.
  expect routes(city(), "North Square", "Summit") == ["Ridge North Square-Summit"]
  expect routes(city(), "Summit", "North Square") == ["Ridge Summit-North Square"]
  expect routes(city(), "Northgate", "Summit") == [
    "Blue Northgate-Central, Red Central-Eastgate, Ridge Eastgate-Summit",
    "Ridge North Square-Summit",
  ]
  expect routes(city(), "Summit", "Northgate") == [
    "Ridge Summit-Eastgate, Red Eastgate-Central, Blue Central-Northgate",
    "Ridge Summit-North Square",
  ]
}

test "a route can walk along its own line, but not back to a station that it has passed" {
  network = city_with(`"North Square"]]`, `"North Square"], ["Dunes", "Canal"]]`)
  expect routes(network, "Harbor", "Saltworks")
    == ["Shore Harbor-Dunes, Shore Canal-Saltworks", "Shore Harbor-Saltworks"]
}

test "two walks in a row don't connect" {
  network = city_with(`"North Square"]]`, `"North Square"], ["Northgate", "Harbor"]]`)
  expect routes(network, "Harbor", "Stadium", 0) == ["Blue Northgate-Stadium"]
  expect routes(network, "Harbor", "Summit", 0) == []
  expect routes(network, "Summit", "Harbor", 0) == []
  expect routes(network, "Dunes", "Summit", 1) == []
}
